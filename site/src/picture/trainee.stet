// The trainee, her wading rod and its meter. Each is drawn at the origin, and glides into place.
//
// They go by her soundings, since following the true bed would give it away.
import ../rules/meter { Height }
import ../rules/notebook { Notebook }
import ../rules/river { River }
import ./frame { bank_top, depth_y, mark_x, tape_at, waterline }

const arm_length = 52.0
const room_behind = 36.0
const on_the_bank = bank_top - 3.0

// In centimeters. Until she sounds a place, she stands knee deep there with her legs lost in the
// water, and the rod's foot hangs just under the surface.
const knee_deep = 45.0
const legs_lost = 32.0
const dipped = 8

fn rod_depth(notebook: Notebook, at: Int) -> F64 { F64(notebook.station(at)?.depth else dipped) }

// At a sounded place she stands as deep as the sounding nearest her boots, but less so by a bank.
fn boots_y(notebook: Notebook, rod_at: Int, at: F64) -> F64 {
  if not notebook.is_in_water(rod_at) { return on_the_bank }
  if notebook.station(rod_at) is none { return depth_y(knee_deep) }

  from_bank = min(at - F64(notebook.near_edge), F64(notebook.far_edge) - at)
  nearest = notebook.stations.min_by(station => (station.at - at.to_int_clamped()).abs())
    else panic("this place has been sounded")
  depth_y(min(F64(nearest.depth), from_bank))
}

pub view Trainee(river: River, notebook: Notebook, rod_at: Int) {
  live is_wading = notebook.is_in_water(rod_at)
  live rod_x = mark_x(river, rod_at)

  // With no room for her between the near bank and the rod, she holds it from the far side.
  live is_cramped = @rod_x - mark_x(river, river.near_edge) < arm_length + room_behind
  live facing = if @is_wading and @is_cramped { -1.0 } else { 1.0 }
  live x = @rod_x - @facing * arm_length
  live y = boots_y(notebook, rod_at, tape_at(river, @x))

  <defs><Cloudiness/></defs>
  <g mask={if @is_wading and notebook.station(rod_at) is none { "url(#cloudiness)" } else { none }}>
    <g class="gliding" style.transform="translate({@x}px, {@y}px)">
      <g transform="scale({@facing} 1)"><Figure/></g>
    </g>
  </g>
}

// This fades her legs out above her boots, which would otherwise seem to rest on the bed.
view Cloudiness() {
  <linearGradient
    id="fading"
    gradientUnits="userSpaceOnUse"
    x2="0"
    y1={waterline}
    y2={depth_y(legs_lost)}
  >
    <stop offset="0" stop-color="#fff"/>
    <stop offset="1" stop-color="#000"/>
  </linearGradient>
  <mask id="cloudiness" maskUnits="userSpaceOnUse">
    <rect width={frame.width} height={frame.height} fill="url(#fading)"/>
  </mask>
}

view Figure() {
  <path class="far-leg" d="M -8 -122 L -10 -66 L -17 -10 h 12"/>
  <path class="hair" d="M -10 -240 Q -34 -238 -29 -196 Q -16 -206 -12 -222 Z"/>
  <path class="jacket" d="M -17 -194 Q -2 -216 15 -196 L 20 -150 H -21 Z"/>
  <path class="waders" d="M -21 -168 H 19 L 20 -112 H -22 Z"/>
  <path class="near-leg" d="M 5 -120 L 15 -66 L 12 -10 h 13"/>
  <path class="strap" d="M -12 -168 L -4 -204 L 12 -168 M -21 -134 H 19"/>
  <circle class="skin" cx="2" cy="-222" r="16"/>
  <path class="hair" d="M -14 -234 H 6 Q -2 -226 -8 -210 Q -18 -218 -14 -234"/>
  <path class="face" d="M 11 -224 v 2 M 8 -214 q 3 2 6 0"/>
  <path class="hat" d="M -24 -229 L -14 -236 Q -12 -251 2 -251 T 17 -237 L 28 -231 Z"/>
  <path class="sleeve" d="M 0 -192 L 18 -164 L 42 -176"/>
  <circle class="skin" cx="50" cy="-180" r="7"/>
}

pub view Rod(river: River, notebook: Notebook, at: Int) {
  live y = if notebook.is_in_water(at) { depth_y(rod_depth(notebook, at)) } else { on_the_bank }

  <g class="gliding" style.transform="translate({mark_x(river, at)}px, {@y}px)">
    <path class="rod" d="M 0 0 V -255 M -8 -1 H 8"/>
    <path class="rod-bands" d="M 0 0 V -255"/>
  </g>
}

pub view Meter(river: River, notebook: Notebook, at: Int, height: Height, is_turning: Bool) {
  live y = depth_y(rod_depth(notebook, at) * height.fraction_down)

  <g class="gliding" style.transform="translate({mark_x(river, at)}px, {@y}px)">
    <path class="yoke" d="M 20 -10 H 4 V 10 H 20 M 20 -10 V 10 M 4 0 H -14"/>
    <path class="fin" d="M -10 0 L -17 -8 H -27 L -23 0 L -27 8 H -17 Z"/>
    <g transform="translate(20 0)">
      <path
        class="cups"
        class.turning={is_turning}
        d="M -13 -6 L -1 0 L -13 6 Z M 2 -6 L 14 0 L 2 6 Z"
      />
    </g>
  </g>
}
