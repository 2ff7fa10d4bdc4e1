// One entry in the logbook. It keeps its moves, from which its debrief is drawn again, and its
// figures too, so that a long logbook can be listed without playing every gauging in it.
import json { Json }
import time { Date }
import ./channels { RiverNumber, generate }
import ./debrief { Cause, Debrief }
import ./gauging { Gauging, Move, replay }
import ./reach { Reach }

pub type StarCount = Int where 0 <= it <= 3

// What only the debrief tells her. `scatter` is in tenths of a percent.
pub data Outcome { true_flow: Int, scatter: Int, cause: Cause, stars: StarCount }
  where true_flow > 0

// An abandoned entry has no outcome.
pub data Entry {
  key number: Int,
  date: Date,
  reach: Reach,
  river_number: RiverNumber,
  moves: List<Move>,
  counts: Int,
  seconds: Int,
  reported: Int,
  outcome: Outcome?,
}

pub Entry is Json

pub fn Entry.new(
  number: Int,
  date: Date,
  reach: Reach,
  river_number: RiverNumber,
  moves: [Move],
) -> Entry {
  claim result.number == number and result.date == date
  claim result.reach == reach and result.river_number == river_number and result.moves == moves
  claim result.has_true_figures()

  gauging = replay(reach, generate(reach, river_number), moves)
  Entry {
    number,
    date,
    reach,
    river_number,
    moves,
    counts: reach.counts - gauging.counts_left,
    seconds: gauging.clock,
    reported: gauging.tally().total,
    outcome: if gauging.phase == :finished { Outcome(Debrief(gauging)) } else { none },
  }
}

fn Outcome.new(debrief: Debrief) -> Outcome {
  Outcome {
    true_flow: debrief.truth.flow,
    scatter: debrief.scatter(),
    cause: debrief.largest_cause(),
    stars: debrief.stars(),
  }
}

// The figures are those of the notebook and the debrief that opening the entry shows.
pub spec fn Entry.has_true_figures(self) -> Bool {
  gauging = @gauging()
  if @counts != @reach.counts - gauging.counts_left or @seconds != gauging.clock { return false }
  if @reported != gauging.tally().total { return false }

  outcome = @outcome else return gauging.phase != :finished
  debrief = Debrief(gauging)
  gauging.phase == :finished
    and @reported == debrief.reported
    and outcome.true_flow == debrief.truth.flow
    and outcome.scatter == debrief.scatter()
    and outcome.cause == debrief.largest_cause()
    and outcome.stars == debrief.stars()
}

pub fn Entry.gauging(self) -> Gauging { replay(@reach, generate(@reach, @river_number), @moves) }

pub fn Entry.is_at(self, reach: Reach, river_number: RiverNumber) -> Bool {
  @reach == reach and @river_number == river_number
}

pub fn Entry.stars(self) -> StarCount {
  claim result == if @outcome is some(outcome) { outcome.stars } else { 0 }

  @outcome?.stars else 0
}
