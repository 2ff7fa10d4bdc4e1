// The rain that raises the river. Its clouds gather as the steady time runs out.
import ../rules/gauging { Gauging }
import ./frame

const gathering_seconds = 600.0

pub view Weather(gauging: Gauging) {
  live steady_for = F64(gauging.reach.steady_seconds() - gauging.clock)
  live least_gloom = if gauging.reach == :storm { 0.5 } else { 0.0 }
  live gloom = (1.0 - @steady_for / gathering_seconds).clamp(@least_gloom, 1.0)

  <g class="gloom" opacity={@gloom}>
    <rect width={frame.width} height={frame.waterline}/>
    <path d="M 0 0 H 1000 V 52 q -60 34 -130 6 q -70 30 -140 8 q -70 32 -140 -6 q -80 26 -150 -4 q -70 30 -150 0 q -70 24 -140 -6 q -80 28 -150 0 Z"/>
    <path d="M 0 0 H 1000 V 18 q -90 36 -190 4 q -100 40 -210 2 q -100 30 -200 -4 q -100 38 -210 2 q -90 30 -190 0 Z"/>
  </g>
  if gauging.rise() > 0.0 {
    for i in 0..54 {
      <path class="rain" d="M {20 * i} {-(i * i * 37 % 90)} l -80 400"/>
    }
  }
}
