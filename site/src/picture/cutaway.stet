// The ground and the water where the picture is cut open.
import ../rules/river { River }
import ./frame { bank_top, depth_y, mark_x, waterline }

pub view Earth(river: River) {
  live near = mark_x(river, river.near_edge)
  live far = mark_x(river, river.far_edge)
  live ground =
    "M 0 {bank_top} H {@near - 8.0} L {@near} {waterline} H {@far} L {@far + 8.0} {bank_top}"
      + " H {frame.width} V {frame.height} H 0 Z"

  <defs>
    <linearGradient id="earth" x2="0" y2="1">
      <stop offset="0" stop-color="#7a5b3e"/>
      <stop offset="1" stop-color="#3d3028"/>
    </linearGradient>
    <pattern
      id="pebbles"
      width="83"
      height="57"
      patternUnits="userSpaceOnUse"
      patternTransform="rotate(17)"
    >
      <g fill="#f3dfbd" opacity="0.13">
        <ellipse cx="12" cy="10" rx="6" ry="4"/>
        <ellipse cx="47" cy="21" rx="3" ry="2"/>
        <ellipse cx="68" cy="44" rx="8" ry="5"/>
        <ellipse cx="27" cy="42" rx="4" ry="3"/>
      </g>
    </pattern>
  </defs>
  <path d={@ground} fill="url(#earth)"/>
  <path d={@ground} fill="url(#pebbles)"/>
  <path
    d="M 0 {bank_top} H {@near - 9.0} M {@far + 9.0} {bank_top} H {frame.width}"
    stroke="#55823d"
    stroke-width="9"
    stroke-linecap="round"
  />
}

// The water is too cloudy to show the bed, so it fades into the earth below any depth that it has.
pub view Murk(river: River, rise: F64, opacity: F64 = 1.0) {
  live near = mark_x(river, river.near_edge)
  live far = mark_x(river, river.far_edge)
  live top = depth_y(-rise)

  <g opacity={opacity}>
    <path
      class="murk"
      d="M {@near} {@top} V {waterline} q 0 210 130 210 H {@far - 130.0} q 130 0 130 -210 V {@top} Z"
      fill="url(#murk)"
    />
    <path d="M {@near} {@top} H {@far}" stroke="#d9f3f0" stroke-width="2"/>
  </g>
}

pub view MurkGradient() {
  <linearGradient id="murk" x2="0" y2="1">
    <stop offset="0" stop-color="#287786"/>
    <stop offset="0.8" stop-color="#17454f"/>
    <stop offset="1" stop-color="#17343a" stop-opacity="0"/>
  </linearGradient>
}
