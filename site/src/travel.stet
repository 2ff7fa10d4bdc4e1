// Leaving the present gauging for a new one.
import ./archive
import ./count_show
import ./kit
import ./outing
import ./rules/channels { RiverNumber, last_river_number }
import ./rules/reach { Reach }
import ./slots

// With no number, it picks a river that would be blind, if there is one.
pub fn set_out(reach: Reach, number: RiverNumber?) {
  count_show.end()
  kit.set_height(:middle)
  (filed, is_on_disk, date) = (archive.filed, archive.is_on_disk, archive.today())
  start = another_number()
  slots.visit.change(it => {
    if number is some(chosen) {
      it.leave_for(reach, chosen, filed, date)
    } else {
      it.leave_for_any(reach, start, filed, date)
    }

    if is_on_disk { it.forget_filed(filed) }
  })
}

// Picks any river number but the present one.
fn another_number() -> RiverNumber {
  (outing.number + Random.below(last_river_number - 1)) % last_river_number + 1
}
