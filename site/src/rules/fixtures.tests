import time { Date }
import ./channels { RiverNumber }
import ./entry { Entry, Outcome, StarCount }
import ./gauging { Move }
import ./logbook { Logbook }
import ./meter { CountSeconds, Height }
import ./reach { Reach }
import ./river { River }

// A symmetrical river with a steady current, which is 60 cm deep and runs at 0.6 m/s in the middle.
pub const canal = River {
  near_edge: 100,
  far_edge: 900,
  tape_length: 1000,
  pool_depth: 60.0,
  pool_speed: 600.0,
}

// Sounds and counts at each of the marks, once the tape is up.
pub fn work_at(marks: [Int], heights: [Height], seconds: CountSeconds) -> List<Move> {
  var moves = List<Move>()
  for at in marks {
    moves.push(:sound(at))
    for height in heights { moves.push(:count(at, height, seconds)) }
  }

  moves
}

// Stretches the tape, and then sounds and counts at each of the marks.
pub fn crossing(marks: [Int], heights: [Height], seconds: CountSeconds) -> List<Move> {
  [Move.stretch_tape] + work_at(marks, heights, seconds)
}

pub fn spaced_marks(first: Int, last: Int, step: Int) -> List<Int> {
  List.filled_by((last - first) / step + 1, i => first + step * i)
}

// Stretches the tape, and counts once at 0.6 on evenly spaced marks.
pub fn even_crossing(first: Int, last: Int, step: Int, seconds: CountSeconds) -> List<Move> {
  crossing(spaced_marks(first, last, step), [:middle], seconds)
}

// Each plan is named for its river. This one earns three stars with 40 s counts, and two with 10 s.
pub fn alder_4_plan(seconds: CountSeconds) -> List<Move> { even_crossing(140, 1050, 70, seconds) }

// These earn three stars. The first also does on Alder Run No. 6 and No. 8.
pub fn alder_5_plan() -> List<Move> { even_crossing(240, 960, 60, 40) }

pub fn alder_80_plan() -> List<Move> { even_crossing(150, 990, 70, 20) }

pub fn thunder_42_plan() -> List<Move> { even_crossing(110, 1060, 50, 20) }

// This one's scatter is just too much for the third star.
pub fn alder_9_plan() -> List<Move> { even_crossing(130, 830, 70, 20) }

// These each leave one wide gap.
pub fn alder_5_gap_plan() -> List<Move> { even_crossing(250, 970, 60, 40) }

pub fn marbles_1_gap_plan() -> List<Move> { even_crossing(110, 650, 20, 40) }

pub fn marbles_77_gap_plan() -> List<Move> { even_crossing(160, 820, 60, 40) }

pub const today = Date { year: 2027, month: 1, day: 8 }

// A try's kind of river, its river's number, and its stars, which are none if it was abandoned.
pub type Try = (Reach, RiverNumber, StarCount?)

// The logbook as it's read once the entries with these numbers are damaged.
pub fn damaged(logbook: Logbook, numbers: [Int]) -> Logbook {
  Logbook(last_number: numbers.max() else 0)
    .including(logbook.entries.filter(entry => not numbers.has(entry.number)))
}

// The entries' other figures are made up.
pub fn logbook_of(tries: [Try]) -> Logbook {
  Logbook().including(List.filled_by(tries.size, i => {
    (reach, river_number, earned) = tries[i]
    Entry {
      number: i + 1,
      date: today,
      reach,
      river_number,
      moves: [],
      counts: 0,
      seconds: 0,
      reported: 0,
      outcome: earned.map(stars => Outcome { true_flow: 1000, scatter: 0, cause: :spacing, stars }),
    }
  }))
}
