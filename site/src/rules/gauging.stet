// One gauging: what the trainee may do, and what each thing costs her in time and counts.
import ./meter { Count, CountSeconds, Height, shortest_count }
import ./notebook { Notebook }
import ./reach { Reach }
import ./river { River }
import ./station { Station }
import ./strips { covers }
import ./tally { Tally }

// The tape has a mark every ten centimeters, and a station has to be on one.
pub const mark_spacing = 10
const wading_centimeters_per_second = 20
const sounding_seconds = 15
const meter_setting_seconds = 15

pub type Phase = arriving | wading | finished

pub type Move =
  | stretch_tape
  | sound(at: Int)
  | count(at: Int, height: Height, seconds: CountSeconds)
  | delete(at: Int)
  | finish

spec fn Move.counts_at(self, at: Int, height: Height) -> Bool {
  self is :count(mark, held_at, _) and mark == at and held_at == height
}

pub table Refusal   | message: Str {
  wrong_phase       | "That can't be done now."
  not_a_station     | "A station has to be on one of the tape's marks, between the water's edges."
  already_sounded   | "This station has been sounded."
  not_sounded       | "Sound the depth first, so that the meter can be set."
  nothing_to_delete | "There's no station here to delete."
  too_shallow       | "It's too shallow here for the cups to turn at that height."
  no_counts_left    | "You've used all of your counts. Finish, and see how you did."
  too_late          | "The river would be too high to wade before that was done. Try something quicker, or finish."
}

pub type Gauging {
  pub readonly reach: Reach,
  pub readonly river: River,
  pub readonly notebook: Notebook,
  pub readonly phase: Phase = :arriving,
  pub readonly clock: Int = 0,
  pub readonly counts_left: Int,
  pub readonly standing_at: Int,
}
  claim 0 <= @counts_left <= @reach.counts
  claim 0 <= @clock <= @reach.closing_seconds()
  claim @notebook.near_edge == @river.near_edge and @notebook.far_edge == @river.far_edge

  // She never has a reading that she hasn't paid for.
  claim @notebook.stations.sum(station => station.readings()) <= @reach.counts - @counts_left
  claim @notebook.stations.is_empty() or @clock > 0
  claim if @phase == :arriving { @clock == 0 }

pub fn Gauging.new(reach: Reach, river: River) -> Gauging {
  claim result.counts_left == reach.counts and result.clock == 0
  claim result.phase == :arriving and result.notebook.stations.is_empty()
  claim result.standing_at == river.near_edge

  notebook = Notebook(river.near_edge, river.far_edge)
  Gauging { reach, river, notebook, counts_left: reach.counts, standing_at: river.near_edge }
}

pub fn Gauging.tally(self) -> Tally {
  claim covers(result.lines.map(line => line.strip), @river.near_edge, @river.far_edge)

  // This carries the rest of the notebook's claims through to the tally that the page shows.
  claim result == @notebook.tally(@reach.permitted_percent)

  // A strip is judged by this exercise's own permitted share.
  claim every line in result.lines {
    line.is_flagged == (100 * line.flow.abs() > @reach.permitted_percent * result.total.abs())
  }

  @notebook.tally(@reach.permitted_percent)
}

pub fn Gauging.rise(self) -> F64 { @reach.rise(@clock) }

// Whether leaving now would abandon it. The first work is always a sounding, so the clock tells
// that she has seen something of the river, even if she has deleted it all since.
pub fn Gauging.is_under_way(self) -> Bool { @phase == :wading and @clock > 0 }

// Whether she has a count left, and time for the shortest one. The quickest place for it is where
// she last worked, or else a station that's deep enough. Where she last worked is taken to be deep
// enough.
pub fn Gauging.can_go_on(self) -> Bool {
  // She's never told to get out while a count would still be offered.
  claim every at: Int {
    if @could_count(at, :middle, 10) { result }
  }

  deep_enough = @notebook.stations.filter(station => station.depth >= Height.middle.least_depth)
  marks = [@standing_at] + deep_enough.map(station => station.at)
  @phase == :wading and @counts_left > 0 and marks.any(at => @has_time_to_count(at, shortest_count))
}

// This allows for sounding the mark first, if it has no station.
fn Gauging.has_time_to_count(self, at: Int, seconds: CountSeconds) -> Bool {
  sounding = if @notebook.station(at) is none { sounding_seconds } else { 0 }
  @clock + sounding + @duration(:count(at, :middle, seconds)) <= @reach.closing_seconds()
}

// How many seconds a move takes, including the wade from the last place that she worked.
pub fn Gauging.duration(self, move: Move) -> Int {
  match move {
    :sound(at) => @wading_seconds(at) + sounding_seconds
    :count(at, _, seconds) => @wading_seconds(at) + meter_setting_seconds + seconds
    :stretch_tape | :delete(_) | :finish => 0
  }
}

fn Gauging.wading_seconds(self, to: Int) -> Int {
  (to - @standing_at).abs().ceil_div(wading_centimeters_per_second)
}

// These three give README.md's rules in its own numbers, and share no limit with the code that they
// judge.
spec fn Gauging.allows(self, move: Move) -> Bool {
  has_time = @clock + @cost(move) <= 60 * (@reach.steady_minutes + 8)
  match move {
    :stretch_tape => @phase == :arriving
    :finish => @phase == :wading
    :delete(at) => @phase == :wading and @notebook.depth(at) is not none
    :sound(at) => {
      is_mark = @river.near_edge < at < @river.far_edge and at % 10 == 0
      @phase == :wading and has_time and is_mark and @notebook.depth(at) is none
    }
    :count(at, height, _) => {
      depth = @notebook.depth(at) else return false
      is_deep_enough = depth >= if height == :middle { 12 } else { 25 }
      @phase == :wading and has_time and is_deep_enough and @counts_left > 0
    }
  }
}

spec fn Gauging.cost(self, move: Move) -> Int {
  match move {
    :sound(at) => (5 * (at - @standing_at).abs() + 99) / 100 + 15
    :count(at, _, seconds) => (5 * (at - @standing_at).abs() + 99) / 100 + 15 + seconds
    else => 0
  }
}

// It allows for sounding the station first, and takes unsounded water to be deep enough.
pub spec fn Gauging.could_count(self, at: Int, height: Height, seconds: CountSeconds) -> Bool {
  count = Move.count(at, height, seconds)
  if @notebook.depth(at) is not none { return @allows(count) }

  has_time = @clock + 15 + @cost(count) <= 60 * (@reach.steady_minutes + 8)
  @allows(:sound(at)) and has_time and @counts_left > 0
}

pub fn Gauging.refusal(self, move: Move) -> Refusal? {
  claim (result is none) == @allows(move)

  needed_phase: Phase = if move == :stretch_tape { :arriving } else { :wading }
  if @phase != needed_phase { return :wrong_phase }

  if move is :sound(at) {
    if not @notebook.is_in_water(at) or at % mark_spacing != 0 { return :not_a_station }
    if @notebook.station(at) is not none { return :already_sounded }
  }

  if move is :count(at, height, _) {
    if @counts_left == 0 { return :no_counts_left }
    station = @notebook.station(at) else return :not_sounded
    if station.depth < height.least_depth { return :too_shallow }
  }

  if move is :delete(at) and @notebook.station(at) is none { return :nothing_to_delete }

  if @clock + @duration(move) > @reach.closing_seconds() { :too_late } else { none }
}

// Counting at a new station sounds it first, so a missing sounding doesn't stand in the way.
pub fn Gauging.count_refusal(self, at: Int, height: Height, seconds: CountSeconds) -> Refusal? {
  claim (result is none) == @could_count(at, height, seconds)

  count = Move.count(at, height, seconds)
  if @refusal(count) != :not_sounded { return @refusal(count) }
  if @refusal(:sound(at)) is some(refusal) { return refusal }
  if @has_time_to_count(at, seconds) { none } else { :too_late }
}

pub fn Gauging.play(edit self, move: Move) {
  spec is_allowed = old @allows(move)
  claim if not is_allowed { identical(self, old self) }
  claim @counts_left
    == old @counts_left - if is_allowed and move is :count(_, _, _) { 1 } else { 0 }
  claim @reach == old @reach and identical(@river, old @river)
  claim if is_allowed { @clock == old @clock + old @cost(move) }
  claim if is_allowed {
    @phase == if move == :finish { :finished } else { :wading }
  }

  claim if is_allowed {
    @standing_at == match move {
      :sound(at) | :count(at, _, _) => at
      else => old @standing_at
    }
  }

  // A reading is booked where it was taken.
  claim if is_allowed and move is :sound(at) {
    @notebook.depth(at) == @river.sound(at, rise: @rise())
  }

  claim if is_allowed and move is :count(at, height, seconds) {
    @notebook.reading(at, height) == old @next_count(at, height, seconds)
  }

  // Nothing gives back a count or any time, or lets her leave unnoticed after a sounding.
  claim @counts_left <= old @counts_left and @clock >= old @clock
  claim @is_under_way()
    == (move != :finish and (old @is_under_way() or (is_allowed and move is :sound(_))))

  // A deleted station leaves no trace.
  claim if is_allowed and move is :delete(at) {
    @notebook.stations == (old @notebook.stations).filter(station => station.at != at)
  }

  // No other reading is lost, changed or made up.
  claim every at: Int {
    move == :sound(at) or move == :delete(at) or @notebook.depth(at) == old @notebook.depth(at)
  }

  claim every at: Int {
    every height: Height {
      move.counts_at(at, height)
        or move == :delete(at)
        or @notebook.reading(at, height) == old @notebook.reading(at, height)
    }
  }

  // Nobody can improve her notebook once she has seen the answer.
  claim if old @phase == :finished { identical(self, old self) }

  if @refusal(move) is not none { return }

  ends = @clock + @duration(move)
  match move {
    :stretch_tape => @phase = :wading
    :finish => @phase = :finished
    :sound(at) => {
      @notebook.add(Station { at, depth: @river.sound(at, rise: @reach.rise(ends)), sounded: ends })
      @standing_at = at
    }
    :count(at, height, seconds) => {
      @notebook.record(at, height, @next_count(at, height, seconds))
      @counts_left -= 1
      @standing_at = at
    }
    :delete(at) => @notebook.delete(at)
  }

  @clock = ends
}

// What the meter will read, if this count is the next move. It's private, and package.stet keeps
// the controls from asking the river, so that a reading has to be paid for.
fn Gauging.next_count(self, at: Int, height: Height, seconds: CountSeconds) -> Count {
  claim result.seconds == seconds
  claim result.started + seconds == @clock + @cost(:count(at, height, seconds))
  claim result
    == @river.count(at, height, result.started, seconds, rise: @reach.rise(result.started))

  started = @clock + @duration(:count(at, height, seconds)) - seconds
  @river.count(at, height, started, seconds, rise: @reach.rise(started))
}

pub fn replay(reach: Reach, river: River, moves: [Move]) -> Gauging {
  claim result.reach == reach and identical(result.river, river)

  var gauging = Gauging(reach, river)
  for move in moves { gauging.play(move) }
  gauging
}
