// The day, on this device's own calendar.
import locale
import time { Date }

pub fn read_today() -> Date {
  locale.local_date(Clock.now()) else panic("a device should know its own time zone")
}
