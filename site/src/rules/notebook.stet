// The trainee's notebook, which holds the water's edges and her stations in order along the tape.
import ./gaps { Gap }
import ./meter { Count, Height }
import ./station { Station }
import ./strips { Vertical, covers, meet_halfway }
import ./tally { Tally }

pub type Notebook {
  pub readonly near_edge: Int,
  pub readonly far_edge: Int,
  pub readonly stations: List<Station> = [],
}
  claim @near_edge < @far_edge
  claim every station in @stations { @near_edge < station.at < @far_edge }
  claim every later in 0..@stations.size {
    every earlier in 0..later { @stations[earlier].at < @stations[later].at }
  }

pub fn Notebook.new(near_edge: Int, far_edge: Int) -> Notebook {
  require near_edge < far_edge

  Notebook { near_edge, far_edge }
}

pub fn Notebook.is_in_water(self, at: Int) -> Bool { @near_edge < at < @far_edge }

pub fn Notebook.station(self, at: Int) -> Station? {
  claim (result is none) == every station in @stations { station.at != at }
  claim every station in @stations {
    if station.at == at { result == station }
  }

  @stations.first_where(other => other.at == at)
}

pub spec fn Notebook.depth(self, at: Int) -> Int? { @station(at)?.depth }

pub spec fn Notebook.reading(self, at: Int, height: Height) -> Count? {
  (try @station(at)).count(height)
}

pub fn Notebook.add(edit self, station: Station) {
  proved require @is_in_water(station.at) and @stations.all(other => other.at != station.at)
  claim @station(station.at) == station
  claim every mark: Int {
    if mark != station.at { @station(mark) == old @station(mark) }
  }

  place = @stations.find_where(other => other.at > station.at) else @stations.size
  @stations.insert(place, station)
}

pub fn Notebook.record(edit self, at: Int, height: Height, count: Count) {
  claim @station(at) == (old @station(at))?.with_count(height, count)
  claim every mark: Int {
    if mark != at { @station(mark) == old @station(mark) }
  }

  place = @stations.find_where(other => other.at == at) else panic("a count needs a station")
  @stations[place] = @stations[place].with_count(height, count)
}

pub fn Notebook.delete(edit self, at: Int) {
  claim @station(at) is none
  claim every mark: Int {
    if mark != at { @station(mark) == old @station(mark) }
  }

  place = @stations.find_where(other => other.at == at) else panic("there's no such station")
  _ = @stations.remove(place)
}

// A sounding with no count has no speed, so it gets no strip, and its neighbors cover its water.
spec fn metered(stations: [Station]) -> [Vertical] {
  stations.filter(station => station.is_metered()).map(station => station.vertical())
}

fn Notebook.verticals(self) -> List<Vertical> {
  claim result == [Vertical { at: @near_edge }] + metered(@stations) + [Vertical { at: @far_edge }]
  claim every i in 1..result.size { result[i - 1].at < result[i].at }

  var verticals: List<Vertical> = [Vertical { at: @near_edge }]
  for station in @stations {
    if station.is_metered() { verticals.push(station.vertical()) }
  }

  verticals.push(Vertical { at: @far_edge })
  verticals
}

pub fn Notebook.tally(self, permitted_percent: Int) -> Tally {
  claim covers(result.lines.map(line => line.strip), @near_edge, @far_edge)
  claim meet_halfway(result.lines.map(line => line.strip))

  // There's a strip for each edge and each metered station, and no other.
  claim result.lines.map(line => line.strip.vertical) == @verticals()
  claim every line in result.lines {
    line.is_flagged == (100 * line.flow.abs() > permitted_percent * result.total.abs())
  }

  Tally(strips.cut(@verticals()), permitted_percent)
}

// A gap runs between neighboring stations that have counts, or between one and the water's edge.
spec fn Notebook.is_gap(self, gap: Gap) -> Bool {
  gap.from < gap.to
    and (gap.from == @near_edge or @has_count_at(gap.from))
    and (gap.to == @far_edge or @has_count_at(gap.to))
    and (@has_count_at(gap.from) or @has_count_at(gap.to))
    and every station in @stations {
      not (station.is_metered() and gap.from < station.at < gap.to)
    }
}

pub spec fn Notebook.has_counts(self) -> Bool {
  any station in @stations { station.is_metered() }
}

spec fn Notebook.has_count_at(self, at: Int) -> Bool {
  any station in @stations { station.at == at and station.is_metered() }
}

fn Notebook.gaps(self) -> List<Gap> {
  claim every gap: Gap { result.has(gap) == @is_gap(gap) }
  claim every later in 0..result.size {
    every earlier in 0..later { result[earlier].to <= result[later].from }
  }

  // Once there's a count, all of the water is in some gap.
  claim if @has_counts() {
    every mark in @near_edge..@far_edge {
      any gap in result { gap.from <= mark < gap.to }
    }
  }

  var found = List<Gap>(), from = @near_edge
  for i, station in @stations {
    invariant from == @near_edge or @has_count_at(from)
    invariant found.is_empty() == (from == @near_edge)
    invariant every j in 0..i {
      if @stations[j].is_metered() { @stations[j].at <= from }
    }

    invariant every j in i..@stations.size { from < @stations[j].at }
    invariant every gap in found { @is_gap(gap) and gap.to <= from }
    invariant every gap: Gap {
      if @is_gap(gap) and gap.to <= from { found.has(gap) }
    }

    if not station.is_metered() { continue }
    found.push(Gap { from, to: station.at })
    from = station.at
  }

  if not found.is_empty() { found.push(Gap { from, to: @far_edge }) }
  found
}

pub fn Notebook.wide_gaps(self) -> List<Gap> {
  claim every gap: Gap {
    result.has(gap) == (@is_gap(gap) and 6 * (gap.to - gap.from) > @far_edge - @near_edge)
  }

  claim every i in 1..result.size { result[i - 1].to <= result[i].from }

  @gaps().filter(gap => 6 * gap.width() > @far_edge - @near_edge)
}

// Over a sixth of the water can't go unmeasured without a warning.
pub proof fn unmeasured_water_is_listed(notebook: Notebook, from: Int, to: Int) {
  require notebook.near_edge <= from and to <= notebook.far_edge
  require 6 * (to - from) > notebook.far_edge - notebook.near_edge
  require every station in notebook.stations {
    not (station.is_metered() and from < station.at < to)
  }

  claim if notebook.has_counts() and notebook.wide_gaps() returns listed {
    any gap in listed { gap.from <= from and to <= gap.to }
  }

  if notebook.has_counts() and notebook.gaps() returns all {
    prove any gap in all { gap.from <= from < gap.to }
  }
}

pub proof fn no_counts_make_no_total(notebook: Notebook, permitted_percent: Int) {
  require not notebook.has_counts()
  claim if notebook.tally(permitted_percent) returns tally { tally.total == 0 }

  proof filter_none(notebook.stations, station => station.is_metered())
}
