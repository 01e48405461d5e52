// A design to try the program on. Its finales are a few ticks apart, for the player to tune.
import ./color { Color }
import ./design { Design, Peg }
import ./floor { Coordinate, Spot }
import ./picture { samples }

pub fn example() -> Design {
  Design.of([
    peg(6, -7, none, :white),
    peg(0, -7, 0, :white),
    peg(0, 0, 1, :white),
    peg(10, 0, 2, :white),
    peg(15, -5, 3, :orange),
    Peg { ..peg(25, -5, 4, :orange), picture: samples[0] },
    peg(13, 5, 3, :green),
    Peg { ..peg(25, 5, 6, :green), picture: samples[3].resized(3, 5) },
  ]) catch refusal {
    panic("the example breaks a rule: {refusal.message}")
  }
}

fn peg(x: Coordinate, y: Coordinate, from: Size?, color: Color) -> Peg {
  Peg { at: Spot { x, y }, from, color }
}
