// What the notebook knows of the river, drawn over the water.
import ../rules/meter { Height }
import ../rules/river { River }
import ../rules/station { Station }
import ../rules/tally { Line }
import ./currents { speed_color }
import ./frame { Point, depth_y, mark_x, path, waterline }

pub view Soundings(river: River, stations: [Station]) {
  live feet =
    stations.map(station => Point { x: mark_x(river, station.at), y: depth_y(F64(station.depth)) })
  live near = Point { x: mark_x(river, river.near_edge), y: waterline }
  live far = Point { x: mark_x(river, river.far_edge), y: waterline }

  if not stations.is_empty() {
    <path class="guessed-bed" d={path([@near] + @feet + [@far])}/>
  }
  for foot in @feet key foot.x.bits() {
    <path class="plumb" d="M {foot.x} {waterline} V {foot.y}"/>
    <circle class="sounding" cx={foot.x} cy={foot.y} r="4"/>
  }
}

pub view Counts(river: River, stations: [Station]) {
  for station in stations {
    for height in Height.all {
      count = station.count(height) else continue
      <circle
        class="counted"
        cx={mark_x(river, station.at)}
        cy={depth_y(F64(station.depth) * height.fraction_down)}
        r="5"
        fill={speed_color(count.speed())}
      />
    }
  }
}

pub view Strips(river: River, lines: [Line], is_outline: Bool = false) {
  for line in lines key line.strip.vertical.at {
    (strip, vertical) = (line.strip, line.strip.vertical)
    <rect
      class="strip"
      class.outline={is_outline}
      data-at={vertical.at}
      x={mark_x(river, strip.from)}
      y={waterline}
      width={mark_x(river, strip.to) - mark_x(river, strip.from)}
      height={depth_y(F64(vertical.depth)) - waterline}
      fill={speed_color(vertical.speed)}
    />
    // An edge's strip has no depth, and would look like a gap without this.
    if vertical.depth == 0 {
      <path
        class="edge-strip"
        d="M {mark_x(river, strip.from)} {waterline} v 6 H {mark_x(river, strip.to)} v -6"
      />
    }
    if line.is_flagged {
      <path class="pennant" d="M {mark_x(river, vertical.at)} {waterline} v -36 l 22 8 l -22 8"/>
    }
  }
}
