// The plan that's on show, which includes any drag that's under way, and what comes of it.
import ./preview
import ./rules/forecast { Forecast }
import ./rules/overflow
import ./saving

pub live plan = preview.draft else saving.settled
pub live forecast = Forecast(@plan)
pub live overflows = overflow.overflows(@forecast)
