// Values for tests that call the code directly, and don't care when or by whom.
import time { Date }
import ./mass_edit { Stamp }

pub const today = Date { year: 2027, month: 3, day: 1 }
pub const stamp = Stamp { member_id: "mia", name: "Mia", at: Moment.epoch() }
