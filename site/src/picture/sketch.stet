// What the notebook knows of the river, drawn over the water.
import ../rules/river { River }
import ../rules/station { Station }
import ./frame { Point, depth_y, mark_x, path, waterline }

pub view Soundings(river: River, stations: [Station]) {
  live feet =
    stations.map(station => Point { x: mark_x(river, station.at), y: depth_y(F64(station.depth)) })
  live near = Point { x: mark_x(river, river.near_edge), y: waterline }
  live far = Point { x: mark_x(river, river.far_edge), y: waterline }

  if not stations.is_empty() {
    <path class="guessed-bed" d={path([@near] + @feet + [@far])}/>
  }
  for foot in @feet key foot.x.bits() {
    <path class="plumb" d="M {foot.x} {waterline} V {foot.y}"/>
    <circle class="sounding" cx={foot.x} cy={foot.y} r="4"/>
  }
}
