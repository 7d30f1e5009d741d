// Dates, as the authority counts them.
import settings
import time { Date }
import zone

// In the time zone that main was started in.
pub fn today() -> Date { settings.Given<zone.Zone>.get().to_local(Clock.now()).date }
