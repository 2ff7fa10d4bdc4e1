// The tape, which is tied to a peg on the near bank and is paid out as far as `reel_at`.
import ../rules/river { River }
import ./frame { bank_top, mark_x, tape_x }

const tape_y = 244.0

pub view Tape(river: River, reel_at: F64, is_loose: Bool) {
  live start = mark_x(river, 0)
  live end = tape_x(river, reel_at)

  <path
    class="peg"
    d="M {@start} {tape_y - 12.0} V {bank_top + 16.0} M {mark_x(river, river.tape_length)} {tape_y - 12.0} V {bank_top + 16.0}"
  />
  if is_loose {
    <path class="hint" d="M {@end} {tape_y} H {mark_x(river, river.tape_length)}"/>
  }
  <rect class="tape" x={@start} y={tape_y - 4.0} width={@end - @start} height="8"/>
  for mark in 10..river.tape_length by 10 {
    if F64(mark) > reel_at - 25.0 { continue }
    x = mark_x(river, mark)
    if mark % 100 == 0 {
      <g class="meter-tag" transform="translate({x} {tape_y})">
        <rect class="tape" x="-11" y="-9" width="22" height="18" rx="4"/>
        <text y="4.5">"{mark / 100}"</text>
      </g>
    } else {
      <path class="tick" d="M {x} {tape_y + 4.0} v {if mark % 50 == 0 { -8 } else { -4 }}"/>
    }
  }
  <g transform="translate({@end} {tape_y})">
    if is_loose { <circle class="beckon" r="17"/> }
    <g class="reel" transform="rotate({3.0 * reel_at})">
      <circle r="16"/>
      <path d="M -9 0 H 9 M 0 -9 V 9"/>
    </g>
  </g>
}
