// Explains the difference between the notebook's total and the true flow.
//
// Each strip is worked out several times over. It begins with perfect readings, and lets in one of
// the real limitations at a time. The change at each step is the error that's due to that cause.
import ./gauging { Gauging }
import ./meter { Height }
import ./notebook { no_counts_make_no_total, unmeasured_water_is_listed }
import ./reach { scatter_percent }
import ./river { River, nearest }
import ./rounding { divide_rounded }
import ./station { Station, mean_speed }
import ./strips { Strip, Vertical }
import ./tally { Line }
import ./truth { Truth, Water, flow_between, parts_make_the_whole }

pub table Cause | label: Str {
  spacing       | "Wide spacing"
  eddies        | "Eddies"
  counts        | "Short counts"
  height        | "Meter height"
  rising        | "Rising river"
}

// One strip's flow as it was booked and as it really was, with the error that each cause added.
pub type Account {
  pub readonly strip: Strip,
  pub readonly booked: Int,
  pub readonly truth: Water,
  spacing: Int,
  eddies: Int,
  counts: Int,
  height: Int,
  rising: Int,
}
  claim @booked == @truth.flow + @spacing + @eddies + @counts + @height + @rising

pub fn Account.error(self, cause: Cause) -> Int {
  match cause {
    :spacing => @spacing
    :eddies => @eddies
    :counts => @counts
    :height => @height
    :rising => @rising
  }
}

pub data Debrief {
  accounts: List<Account>,
  truth: Water,
  reported: Int,
  flagged: Int,
  wide_gap_count: Int,
  permitted_scatter_percent: Int,
}

pub fn Debrief.error(self, cause: Cause) -> Int { @accounts.sum(account => account.error(cause)) }

pub fn Debrief.miss(self) -> Int { @reported - @truth.flow }

// The sizes of the strips' short-count errors, added up, in tenths of a percent of the true flow.
pub fn Debrief.scatter(self) -> Int {
  spec liters = @accounts.sum(account => account.counts.abs())
  claim (2 * result - 1) * @truth.flow <= 2000 * liters < (2 * result + 1) * @truth.flow

  divide_rounded(1000 * @accounts.sum(account => account.counts.abs()), @truth.flow)
}

pub fn Debrief.new(gauging: Gauging) -> Debrief {
  // The five causes account for the whole miss, to the liter.
  claim explained(result.accounts) == result.reported - result.truth.flow

  // It judges the notebook's own total, flags and gaps, against the whole river.
  claim result.reported == gauging.tally().total and result.flagged == gauging.tally().flagged()
  claim result.wide_gap_count == gauging.notebook.wide_gaps().size
  claim result.truth.flow
    == flow_between(Truth(gauging.river), gauging.river.near_edge, gauging.river.far_edge)

  claim result.permitted_scatter_percent == if gauging.reach == :storm { 12 } else { 5 }

  (near_edge, far_edge) = (gauging.river.near_edge, gauging.river.far_edge)
  tally = gauging.tally()
  truth = Truth(gauging.river)
  accounts = tally.lines.map(line => account_for(gauging, line, truth))
  proof causes_add_up(accounts, tally.lines, truth)
  proof parts_make_the_whole(truth, tally.lines.map(line => line.strip), near_edge, far_edge)
  Debrief {
    accounts,
    truth: truth.between(near_edge, far_edge),
    reported: tally.total,
    flagged: tally.flagged(),
    wide_gap_count: gauging.notebook.wide_gaps().size,
    permitted_scatter_percent: scatter_percent(gauging.reach),
  }
}

spec fn explained(accounts: [Account]) -> Int {
  accounts.sum(account => account.error(:spacing))
    + accounts.sum(account => account.error(:eddies))
    + accounts.sum(account => account.error(:counts))
    + accounts.sum(account => account.error(:height))
    + accounts.sum(account => account.error(:rising))
}

// The figures that the page asks for add up in the same way.
pub proof fn errors_make_the_miss(gauging: Gauging) {
  claim if Debrief(gauging) returns debrief {
    debrief.error(:spacing)
        + debrief.error(:eddies)
        + debrief.error(:counts)
        + debrief.error(:height)
        + debrief.error(:rising)
      == debrief.miss()
  }
}

proof fn causes_add_up(accounts: [Account], lines: [Line], truth: Truth) {
  require accounts.size == lines.size
  require every i, line in lines {
    accounts[i].booked == line.flow
      and accounts[i].truth.flow == flow_between(truth, line.strip.from, line.strip.to)
  }

  claim explained(accounts)
    == lines.sum(line => line.flow)
      - lines.map(line => line.strip).sum(strip => flow_between(truth, strip.from, strip.to))

  if accounts.size > 0 { causes_add_up(accounts[1..], lines[1..], truth) }
}

fn account_for(gauging: Gauging, line: Line, truth: Truth) -> Account {
  claim result.booked == line.flow
  claim result.truth.flow == flow_between(truth, line.strip.from, line.strip.to)

  (river, strip, at) = (gauging.river, line.strip, line.strip.vertical.at)
  water = truth.between(strip.from, strip.to)
  exact = Vertical { at, depth: river.sound(at), speed: nearest(river.mean_speed(F64(at))) }

  // An edge of the water has a strip but no station, and reads as a dry one.
  station = gauging.notebook.station(at) else Station { at, depth: 0 }
  perfect = flow_with(strip, exact)
  at_her_heights = flow_with(strip, reread(river, station, _ => 0.0))
  at_her_times = flow_with(strip, reread(river, station, time => gauging.reach.rise(time)))

  // The eddies take the blame wherever the water runs upstream, or the strip says that it does. The
  // spacing takes it everywhere else.
  over_eddies = Strip { from: 0, to: water.eddy_width, vertical: exact }.flow()
  eddies = if exact.speed < 0 { perfect - water.flow } else { over_eddies + water.upstream }
  Account {
    strip,
    booked: line.flow,
    truth: water,
    spacing: perfect - water.flow - eddies,
    eddies,
    height: at_her_heights - perfect,
    rising: at_her_times - at_her_heights,
    counts: line.flow - at_her_times,
  }
}

fn flow_with(strip: Strip, vertical: Vertical) -> Int { Strip { ..strip, vertical }.flow() }

// What the station would have read if each of its counts had gone on until the pulses canceled.
fn reread(river: River, station: Station, rise_at: fn(Int) -> F64) -> Vertical {
  speeds = Height.all.map(height => station.count(height).map(count => {
    nearest(river.speed(F64(station.at), height.fraction_down, rise: rise_at(count.started)))
  }))

  Vertical {
    at: station.at,
    depth: river.sound(station.at, rise: rise_at(station.sounded)),
    speed: mean_speed(speeds[0], speeds[1], speeds[2]),
  }
}

// Each goal earns a star. The last can't be won by one cause canceling another, or by short counts
// that cancel between strips. The other causes' errors in different strips may cancel.
pub table Goal | label: Str {
  close        | "Within 5% of the true flow"
  covered      | "No strip over its share, and no wide gap"
  careful      | "Both, with no cause of error over 2%, and the scatter within its limit"
}

// To a tenth of a percent, a miss under 5.05% prints as 5.0% at most, and an error under 2.05% as
// 2.0%.
spec fn Debrief.is_close(self) -> Bool {
  10_000 * (@reported - @truth.flow).abs() < 505 * @truth.flow
}

spec fn Debrief.has_only_small_errors(self) -> Bool {
  every cause: Cause { 10_000 * @error(cause).abs() < 205 * @truth.flow }
}

spec fn Debrief.has_little_scatter(self) -> Bool {
  10_000 * @accounts.sum(account => account.counts.abs())
    < (100 * @permitted_scatter_percent + 5) * @truth.flow
}

spec fn Debrief.is_covered(self) -> Bool {
  @flagged == 0 and @wide_gap_count == 0 and @reported != 0
}

pub fn Debrief.meets(self, goal: Goal) -> Bool {
  claim result == match goal {
    :close => @is_close()
    :covered => @is_covered()
    :careful => @is_close() and @is_covered() and @has_only_small_errors() and @has_little_scatter()
  }

  match goal {
    :close => @is_within(@miss(), 5)
    :covered => @flagged == 0 and @wide_gap_count == 0 and @reported != 0
    :careful => @meets(:close) and @meets(:covered) and @are_causes_small() and not @is_scattered()
  }
}

fn Debrief.are_causes_small(self) -> Bool {
  claim result == @has_only_small_errors()

  Cause.all.all(cause => @is_within(@error(cause), 2))
}

pub fn Debrief.is_scattered(self) -> Bool {
  claim result != @has_little_scatter()

  @scatter() > 10 * @permitted_scatter_percent
}

// Whether the scatter is all that stood between her and the third star.
pub fn Debrief.lost_star_to_scatter(self) -> Bool {
  claim result
    == (@is_close() and @is_covered() and @has_only_small_errors() and not @has_little_scatter())

  @stars() == 2 and @are_causes_small()
}

// An error is judged as it's printed, to a tenth of a percent.
fn Debrief.is_within(self, error: Int, percent: Int) -> Bool {
  divide_rounded(1000 * error.abs(), @truth.flow) <= 10 * percent
}

pub fn Debrief.stars(self) -> Int {
  claim result == match (@is_close(), @is_covered()) {
    (true, true) => if @has_only_small_errors() and @has_little_scatter() { 3 } else { 2 }
    (false, false) => 0
    else => 1
  }

  Goal.all.count(goal => @meets(goal))
}

// However well the rest went, leaving over a sixth of the water with no count earns a star at most.
pub proof fn unmeasured_water_costs_two_stars(gauging: Gauging, from: Int, to: Int) {
  spec river = gauging.river

  require river.near_edge <= from and to <= river.far_edge
  require 6 * (to - from) > river.far_edge - river.near_edge
  require every station in gauging.notebook.stations {
    not (station.is_metered() and from < station.at < to)
  }

  claim if Debrief(gauging) returns debrief { debrief.stars() <= 1 }

  if gauging.notebook.has_counts() {
    unmeasured_water_is_listed(gauging.notebook, from, to)
  } else {
    no_counts_make_no_total(gauging.notebook, gauging.reach.permitted_percent)
  }
}

// Short counts can't earn the third star by canceling. This gives README.md's limits in its own
// numbers, as they're printed.
pub proof fn scatter_costs_the_third_star(gauging: Gauging) {
  spec limit = if gauging.reach == :storm { 1205 } else { 505 }
  claim if Debrief(gauging) returns debrief and debrief.stars() == 3 {
    10_000 * debrief.accounts.sum(account => account.counts.abs()) < limit * debrief.truth.flow
  }
}

pub fn Debrief.largest_cause(self) -> Cause {
  Cause.all.max_by(cause => @error(cause).abs()) else panic("there are five causes")
}
