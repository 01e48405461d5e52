// A *stretch* is a part of a leg, or all of it, that could have a detour of its own.
import ./design { Design }
import ./floor { Spot, Square, square }

// It runs from `start` to `end`, along the leg that leads to the peg at `leg_end`. Pegs are known
// by their spots here, since adding one renumbers the others.
pub data Stretch { start: Spot, end: Spot, leg_end: Spot, new_pegs: Size }

// A leg may be cut about this often.
const step = 4 * square

pub fn whole(design: Design, leg: Size) -> Stretch {
  end = design.pegs[leg].at
  start = design.pegs[design.pegs[leg].from else panic("a leg has a start")].at
  Stretch { start, end, leg_end: end, new_pegs: 0 }
}

// Returns short parts all along a leg, which gain the most tiles where a bow can't be deep. Then
// come some long ones, which keep clear of a fork or a corner at one end, and the whole leg.
pub fn whole_and_parts(design: Design, leg: Size) -> List<Stretch> {
  all = whole(design, leg)
  steps = max((all.end.center().minus(all.start.center()).length() + step / 2) / step, 1)
  var cuts = Set<(Int, Int)>()
  for first in 0..steps { cuts.extend([(first, first + 2), (first, first + 3)]) }
  for cut in [steps / 2, 2, 1, 0] { cuts.extend([(cut, steps), (0, steps - cut)]) }

  cuts.keys().filter(((first, last)) => first < last <= steps).map(((first, last)) => Stretch {
    ..all,
    start: all.spot_at(first, steps),
    end: all.spot_at(last, steps),
    new_pegs: [first > 0, last < steps].count(is_cut => is_cut),
  })
}

// This is less than a square from the straight course, since it's the nearest spot to a point on
// it.
fn Stretch.spot_at(self, part: Int, whole: Int) -> Spot {
  Square.under(@start.center().toward(@end.center(), part, whole)).spot()
    else panic("it's between two pegs")
}

// Returns how far a spot is from the end of the leg.
fn Stretch.to_go(self, spot: Spot) -> Int { @leg_end.center().minus(spot.center()).length() }

pub fn Stretch.overlaps(self, other: Stretch) -> Bool {
  @leg_end == other.leg_end
    and @to_go(@start) > @to_go(other.end)
    and @to_go(other.start) > @to_go(@end)
}

// Returns the design with a peg at each end of the stretch, and the leg between them. Other
// stretches may have been cut out of the same leg, but none that overlaps this one.
pub fn Stretch.cut_from(self, design: Design) -> (Design, Size) {
  var leg = design.peg_at(@leg_end) else panic("no peg is ever removed")
  while @to_go(whole(design, leg).start) <= @to_go(@end) {
    leg = design.pegs[leg].from else panic("the stretch starts earlier")
  }

  around = whole(design, leg)
  ended = if around.end == @end { design } else { design.with_peg_inside(leg, @end) }
  if around.start == @start { (ended, leg) } else { (ended.with_peg_inside(leg, @start), leg + 1) }
}
