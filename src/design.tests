import ./helpers { sketch, with_locks, with_side_shows }
import ./picture

// A trunk, a fork at peg 1, and a branch of two legs beside a branch of one.
fn forked() -> Design { sketch([(8, 0, 0), (14, -5, 1), (14, 5, 1), (22, -5, 2)]) }

test "a design is refused if it isn't a tree with two ways at each fork" {
  expect sketch([(8, 0, 1)]) fails :not_a_tree
  expect forked().with_peg(Peg { at: Spot { x: 1, y: 1 }, from: none }) fails :not_a_tree
  expect sketch([(8, 0, 0), (0, 0, 1)]) fails :spot_taken
  expect sketch([(8, 0, 0), (0, 8, 0)]) fails :starter_fork
  expect sketch([(8, 0, 0), (9, 1, 1), (9, 2, 1), (9, 3, 1)]) fails :three_ways
}

test "a peg inside a leg leaves the other legs as they were" {
  split = forked().with_peg_inside(2, Spot { x: 11, y: -2 })
  expect split == sketch([(8, 0, 0), (11, -2, 1), (14, -5, 2), (14, 5, 1), (22, -5, 3)])
  expect split.without_peg(2) == forked()
}

test "removing a peg joins its neighbors, and removing a branch takes all that follows" {
  expect forked().without_peg(2) == sketch([(8, 0, 0), (14, 5, 1), (22, -5, 1)])
  expect forked().without_branch(2) == sketch([(8, 0, 0), (14, 5, 1)])
  expect forked().without_branch(0) == Design.empty()
  expect forked().without_peg(1) fails :starter_fork
}

test "when the starter is removed, the next peg starts the run" {
  expect sketch([(8, 0, 0)]).without_peg(0).pegs == [Peg { at: Spot { x: 8, y: 0 }, from: none }]
}

test "nothing follows a field" {
  expect forked().with_change(2, peg => peg.picture = picture.samples[0]) fails :after_field
  expect forked().with_change(3, peg => peg.picture = picture.samples[0]).pegs.size == 5
}

test "both parts of a locked leg are locked, and joined legs have the later one's lock" {
  at = Spot { x: 11, y: -2 }
  expect with_locks(forked(), [2]).with_peg_inside(2, at)
    == with_locks(forked().with_peg_inside(2, at), [2, 3])
  expect with_locks(forked(), [2]).without_peg(2) == forked().without_peg(2)
  expect with_locks(forked(), [4]).without_peg(2) == with_locks(forked().without_peg(2), [3])
}

test "a locked leg's peg that becomes the starter isn't locked" {
  line = with_locks(sketch([(8, 0, 0)]), [1])
  expect line.is_locked(1) and not line.without_peg(0).is_locked(0)
}

test "only a branch's last peg can mark a side show" {
  expect with_side_shows(forked(), [each(0, 1, 2)]) fails :after_side_show
  expect with_side_shows(forked(), [3, 4]).pegs.count(peg => peg.side_show) == 2
}

test "a side show's mark stays on its peg when the line before it changes" {
  (marked, at) = (with_side_shows(forked(), [4]), Spot { x: 18, y: -5 })
  expect marked.with_peg_inside(4, at) == with_side_shows(forked().with_peg_inside(4, at), [5])
  expect marked.without_peg(2) == with_side_shows(forked().without_peg(2), [3])
  expect marked.without_branch(3) == with_side_shows(forked().without_branch(3), [3])
  expect marked.with_peg(Peg { at, from: 2 }).pegs[4].side_show
  expect with_side_shows(sketch([(8, 0, 0)]), [1]).without_peg(0).pegs[0].side_show
}

test "a side show's mark goes when its peg is removed or drawn on from" {
  (marked, next) = (with_side_shows(forked(), [4]), Peg { at: Spot { x: 30, y: -5 }, from: 4 })
  expect marked.without_peg(4) == forked().without_peg(4)
  expect marked.with_peg(next) == forked().with_peg(next)
}
