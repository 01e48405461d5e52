// A design, with all that follows from it.
import ./design { Design }
import ./diagnosis { Diagnosis, diagnose, tight_turns }
import ./floor { Spot, square }
import ./layout { Layout }
import ./setup { Tile }
import ./topple { Toppling, topple }

pub type Run {
  pub readonly design: Design,
  pub readonly layout: Layout,
  pub readonly toppling: Toppling,
  pub readonly diagnosis: Diagnosis,
  pub readonly tight_turns: List<Size>,
}

// The same design always gives the same timings: this can't read a clock, a random number or
// anything else but the design, and it counts only in whole numbers.
pub fn Run.of(take design: Design) -> Run uses nothing {
  layout = Layout.of(design)
  toppling = topple(layout.setup)
  diagnosis = diagnose(layout.setup, toppling)
  Run { tight_turns: tight_turns(layout.setup), design, layout, toppling, diagnosis }
}

pub fn Run.tiles(self) -> [Tile] { @layout.setup.tiles }

// Counts the tiles that there's room for.
pub fn Run.tile_count(self) -> Size { @tiles().count(tile => tile.is_on_floor()) }

// Returns the tile that's nearest to a spot, if one is within a square of it.
pub fn Run.tile_at(self, spot: Spot) -> Size? {
  nearest = try @tiles().find_min_by(tile => {
    apart = tile.pose.at.minus(spot.center())
    apart.dot(apart)
  })

  if @tiles()[nearest].pose.at.minus(spot.center()).length() < square { nearest } else { none }
}
