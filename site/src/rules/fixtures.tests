import time { Date }
import ./gauging { Move }
import ./meter { CountSeconds, Height }
import ./river { River }

// A symmetrical river with a steady current, which is 60 cm deep and runs at 0.6 m/s in the middle.
pub const canal = River {
  near_edge: 100,
  far_edge: 900,
  tape_length: 1000,
  pool_depth: 60.0,
  pool_speed: 600.0,
}

// Stretches the tape, and then sounds and counts at each of the marks.
pub fn crossing(marks: [Int], heights: [Height], seconds: CountSeconds) -> List<Move> {
  var moves: List<Move> = [:stretch_tape]
  for at in marks {
    moves.push(:sound(at))
    for height in heights { moves.push(:count(at, height, seconds)) }
  }

  moves
}

// Stretches the tape, and counts once at 0.6 on evenly spaced marks.
pub fn even_crossing(first: Int, last: Int, step: Int, seconds: CountSeconds) -> List<Move> {
  crossing(List.filled_by((last - first) / step + 1, i => first + step * i), [:middle], seconds)
}

pub const today = Date { year: 2027, month: 1, day: 8 }

// These three are for Alder Run No. 4, No. 5 and No. 80. Each earns three stars there, though the
// first earns two with 10 s counts.
pub fn plan_a(seconds: CountSeconds) -> List<Move> { even_crossing(140, 1050, 70, seconds) }

pub fn plan_b() -> List<Move> { even_crossing(240, 960, 60, 40) }

pub fn plan_c() -> List<Move> { even_crossing(150, 990, 70, 20) }
