// The colors of the current.

// Each band of color spans this many millimeters a second.
const band_speed = 100

const downstream_colors: List<Literal> = [
  "#1b3f5e", "#1b5573", "#1b6b84", "#1f8290", "#2c9995", "#4bae95", "#75c192", "#a4d290", "#d2e193",
  "#fbeea2",
]

const upstream_colors: List<Literal> = ["#55326f", "#803c8b", "#ad4ba0", "#d96ab4"]

pub fn speed_color(speed: Int) -> Literal {
  colors = if speed < 0 { upstream_colors } else { downstream_colors }
  colors[min(speed.abs() / band_speed, colors.size - 1)]
}
