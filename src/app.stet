// The state of the interface.
import ./calendar { Watch }

pub data App { now: Watch = calendar.year_start }
