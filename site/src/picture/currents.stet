// The colors of the current, and the true river that the debrief uncovers.
import ../rules/river { River }
import ./frame { across, depth_y, path, tape_x }

// Each band of color spans this many millimeters a second.
const band_speed = 100

const downstream_colors: List<Literal> = [
  "#1b3f5e", "#1b5573", "#1b6b84", "#1f8290", "#2c9995", "#4bae95", "#75c192", "#a4d290", "#d2e193",
  "#fbeea2",
]

const upstream_colors: List<Literal> = ["#55326f", "#803c8b", "#ad4ba0", "#d96ab4"]

pub fn speed_color(speed: Int) -> Literal {
  colors = if speed < 0 { upstream_colors } else { downstream_colors }
  colors[min(speed.abs() / band_speed, colors.size - 1)]
}

// Faster water always lies above slower, so each band is painted down from the surface, over the
// last.
pub view Currents(river: River) {
  live bed = path(across(river, at => depth_y(river.depth(at))))

  <g class="currents">
    <path class="true-bed" d={@bed} fill={downstream_colors[0]}/>
    for band in 1..downstream_colors.size { <Band river={river} speed={band * band_speed}/> }
    for band in 0..upstream_colors.size { <Band river={river} speed={-max(band * band_speed, 1)}/> }
    for eddy in river.eddies key eddy.center.bits() {
      <text x={tape_x(river, eddy.center)} y={frame.waterline - 8.0}>"eddy"</text>
    }
  </g>
}

view Band(river: River, speed: Int) {
  <path
    d={path(across(river, at => depth_y(river.depth_of_speed(at, F64(speed)))))}
    fill={speed_color(speed)}
  />
}

pub view Legend() {
  <p class="legend">
    <span>"0.3+ m/s upstream"</span>
    <Swatches colors={upstream_colors.reversed()}/>
    <span>"still"</span>
    <Swatches colors={downstream_colors}/>
    <span>"0.9+ m/s downstream"</span>
  </p>
}

view Swatches(colors: [Literal]) {
  <span class="swatches">
    for i, color in colors key i { <i style.background-color={color}></i> }
  </span>
}
