// The day, on this device's own calendar.
import locale
import time { Date }
import ./screens

// This is for drawing. Whatever is saved reads the clock afresh.
pub var today = read_today()

pub fn read_today() -> Date {
  locale.local_date(Clock.now()) else panic("a device should know its own time zone")
}

// One timer for midnight would be late after the device had slept, or changed its time zone.
task follow_the_clock {
  restart on screens.current

  loop {
    @today = read_today()
    await sleep(1m - Duration.from_ms(Clock.now().ms().floor_mod(60_000)))
  }
}
