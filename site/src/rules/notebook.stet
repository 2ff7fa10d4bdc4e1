// The trainee's notebook, which holds the water's edges and her stations in order along the tape.
import ./meter { Count, Height }
import ./station { Station }
import ./strips { Vertical, covers, meet_halfway }
import ./tally { Tally }

pub type Notebook {
  pub readonly near_edge: Int,
  pub readonly far_edge: Int,
  pub readonly stations: List<Station> = [],
}
  claim @near_edge < @far_edge
  claim every station in @stations { @near_edge < station.at < @far_edge }
  claim every later in 0..@stations.size {
    every earlier in 0..later { @stations[earlier].at < @stations[later].at }
  }

pub fn Notebook.new(near_edge: Int, far_edge: Int) -> Notebook {
  require near_edge < far_edge

  Notebook { near_edge, far_edge }
}

pub fn Notebook.is_in_water(self, at: Int) -> Bool { @near_edge < at < @far_edge }

pub fn Notebook.station(self, at: Int) -> Station? {
  claim (result is none) == every station in @stations { station.at != at }
  claim every station in @stations {
    if station.at == at { result == station }
  }

  @stations.first_where(other => other.at == at)
}

pub spec fn Notebook.depth(self, at: Int) -> Int? { @station(at)?.depth }

pub spec fn Notebook.reading(self, at: Int, height: Height) -> Count? {
  (try @station(at)).count(height)
}

pub fn Notebook.add(edit self, station: Station) {
  proved require @is_in_water(station.at) and @stations.all(other => other.at != station.at)
  claim @station(station.at) == station
  claim every mark: Int {
    if mark != station.at { @station(mark) == old @station(mark) }
  }

  place = @stations.find_where(other => other.at > station.at) else @stations.size
  @stations.insert(place, station)
}

pub fn Notebook.record(edit self, at: Int, height: Height, count: Count) {
  claim @station(at) == (old @station(at))?.with_count(height, count)
  claim every mark: Int {
    if mark != at { @station(mark) == old @station(mark) }
  }

  place = @stations.find_where(other => other.at == at) else panic("a count needs a station")
  @stations[place] = @stations[place].with_count(height, count)
}

// A sounding with no count has no speed, so it gets no strip, and its neighbors cover its water.
spec fn metered(stations: [Station]) -> [Vertical] {
  stations.filter(station => station.is_metered()).map(station => station.vertical())
}

fn Notebook.verticals(self) -> List<Vertical> {
  claim result == [Vertical { at: @near_edge }] + metered(@stations) + [Vertical { at: @far_edge }]
  claim every i in 1..result.size { result[i - 1].at < result[i].at }

  var verticals: List<Vertical> = [Vertical { at: @near_edge }]
  for station in @stations {
    if station.is_metered() { verticals.push(station.vertical()) }
  }

  verticals.push(Vertical { at: @far_edge })
  verticals
}

pub fn Notebook.tally(self, permitted_percent: Int) -> Tally {
  claim covers(result.lines.map(line => line.strip), @near_edge, @far_edge)
  claim meet_halfway(result.lines.map(line => line.strip))

  // There's a strip for each edge and each metered station, and no other.
  claim result.lines.map(line => line.strip.vertical) == @verticals()
  claim every line in result.lines {
    line.is_flagged == (100 * line.flow.abs() > permitted_percent * result.total.abs())
  }

  Tally(strips.cut(@verticals()), permitted_percent)
}
