// All that the page saves, apart from the logbook's filed entries, which archive.stet has.
//
// Each value is saved in the `:unsent` area, since only that outlasts a crash. Earlier releases
// saved in `:local`, so a value that's there stands in until the first save. A helper could make
// such a pair, but it would hide the keys from `stet check`, which sees that saved data is still
// read.
import storage
import ./count_show
import ./records { Records }
import ./rules/visit { Visit }

const visit_key = "stream-gauging.visit"
const records_key = "stream-gauging.records"

live local_visit = storage.slot(visit_key, Visit {})
live local_records = storage.slot(records_key, Records {})

pub live visit =
  storage.slot(visit_key, @local_visit.value, area: :unsent, on.outside_change: count_show.end())

pub live records = storage.slot(records_key, @local_records.value, area: :unsent)
