// What the player has drawn: a tree of pegs, with the starter at its root. The stretch from one peg
// to the next is a *leg*, and belongs to the later peg. A peg that two legs leave from is a fork.
//
// A design never changes. Each edit returns a new one, or fails with a Refusal.
import ./color { Color }
import ./floor { Spot }
import ./picture { Picture }

// This would reach halfway across the floor.
pub const longest_detour = 999

// How many tiles a leg gains by bowing out: to its right if this is positive, and otherwise to its
// left.
pub type Detour = Int where -longest_detour <= it <= longest_detour

// `from` is the peg before this one, which the starter doesn't have. A peg at the end of a branch
// may begin a field, which shows `picture`, and may make that branch a `side_show` in place of a
// finale. A leg that's `locked` isn't tuned.
pub data Peg {
  at: Spot,
  from: Size?,
  color: Color = :white,
  detour: Detour = 0,
  picture: Picture? = none,
  locked: Bool = false,
  side_show: Bool = false,
}

pub table Refusal | message: Str {
  not_a_tree      | "Each peg has to come after the one that it follows."
  spot_taken      | "There's already a peg there."
  three_ways      | "A fork has only two branches. Fork one of them again."
  after_field     | "A picture field has to be at the end of its branch."
  after_side_show | "Only the last peg of a branch can mark a side show."
  starter_fork    | "The starter can't be a fork. Lead a line away from it first."
}

// A peg is known by its position in `pegs`.
pub type Design { pub readonly pegs: List<Peg> }
  claim every index, peg in @pegs { follows_in_order(index, peg) }

fn follows_in_order(index: Int, peg: Peg) -> Bool {
  if peg.from is some(from) { from < index } else { index == 0 }
}

pub fn Design.empty() -> Design { Design { pegs: [] } }

// Every design but the empty one is made here, so that no edit can forget a rule.
pub fn Design.of(take pegs: List<Peg>) -> Design {
  claim if succeeds { result.pegs == old pegs }

  var spots = Set<Spot>(), branch_counts = List.filled(pegs.size, 0)
  for index, peg in pegs {
    if not follows_in_order(index, peg) { fail Refusal.not_a_tree }
    if spots.has(peg.at) { fail Refusal.spot_taken }
    spots.add(peg.at)

    from = peg.from else continue
    if pegs[from].picture is not none { fail Refusal.after_field }
    if pegs[from].side_show { fail Refusal.after_side_show }
    branch_counts[from] += 1
    if branch_counts[from] > 2 { fail Refusal.three_ways }
    if branch_counts[0] > 1 { fail Refusal.starter_fork }
  }

  Design { pegs }
}

pub fn Design.peg_at(self, spot: Spot) -> Size? { @pegs.find_where(peg => peg.at == spot) }

// The starter has no leg, though it may have a lock from before it became the starter.
pub fn Design.is_locked(self, leg: Size) -> Bool { leg > 0 and @pegs[leg].locked }

// Returns, for each peg, the pegs that come right after it.
pub fn Design.branches(self) -> List<List<Size>> {
  var branches = List.filled(@pegs.size, List<Size>())
  for index, peg in @pegs {
    if peg.from is some(from) { branches[from].push(index) }
  }

  branches
}

// The new peg is the last one. A side show that's drawn on from is no longer one.
pub fn Design.with_peg(self, peg: Peg) -> Design {
  var pegs = @pegs + [peg]
  if peg.from is some(from) and edit pegs.get(from) is some(before) { before.side_show = false }
  Design.of(pegs)
}

pub fn Design.with_change(self, index: Size, change: fn(edit Peg)) -> Design {
  var pegs = @pegs
  change(edit pegs[index])
  Design.of(pegs)
}

// Returns the design with no detour on any unlocked leg.
pub fn Design.bare(self) -> Design {
  claim result.pegs.size == @pegs.size
  claim every index, peg in @pegs {
    result.pegs[index] == Peg { ..peg, detour: if peg.locked { peg.detour } else { 0 } }
  }

  Design { pegs: @pegs.map(peg => if peg.locked { peg } else { Peg { ..peg, detour: 0 } }) }
}

// Splits a leg in two. The new peg takes the number `leg`, and the later ones move up.
pub fn Design.with_peg_inside(self, leg: Size, at: Spot) -> Design {
  var pegs = @pegs
  for edit peg in pegs {
    if peg.from is some(from) and from >= leg { peg.from = from + 1 }
  }

  whole = @pegs[leg]
  added = Peg { at, from: whole.from, color: whole.color, locked: whole.locked, side_show: false }
  pegs.insert(leg, added)
  pegs[leg + 1].from = leg
  Design.of(pegs)
}

// What followed the peg now follows the one before it.
pub fn Design.without_peg(self, index: Size) -> Design {
  @without(List.filled_by(@pegs.size, other => other == index))
}

// Returns, for each peg, whether it's this one or follows from it.
pub fn Design.branch_members(self, index: Size) -> List<Bool> {
  var is_member = List<Bool>()
  for other, peg in @pegs {
    is_member.push(other == index or (peg.from is some(from) and is_member[from]))
  }

  is_member
}

pub fn Design.without_branch(self, index: Size) -> Design { @without(@branch_members(index)) }

fn Design.without(self, is_removed: [Bool]) -> Design {
  // For each old peg, this has the new number of the nearest one at or before it that's kept.
  var survivors = List<Size?>(), kept = List<Peg>()
  for index, peg in @pegs {
    from = if peg.from is some(earlier) { survivors[earlier] } else { none }
    if is_removed[index] {
      survivors.push(from)
    } else {
      survivors.push(kept.size)
      kept.push(Peg { ..peg, from })
    }
  }

  Design.of(kept)
}
