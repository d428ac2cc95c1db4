// The shop's settings. Every date in the program is a day in its time zone.
import settings
import time { Date }
import tzdata
import zone { Zone }
import ./consent { Policy }

pub data Shop { zone: Zone, policy: Policy }

pub fn from_settings() -> Shop {
  Shop {
    zone: settings.parsed("SHOP_ZONE", tzdata.load, "a time zone, such as America/Chicago")
      else Zone.new_utc(),
    policy: Policy { short_delay_days: settings.int("SHORT_DELAY_DAYS", min: 0) else 30 },
  }
}

pub fn today() -> Date { settings.Given<Shop>.get().zone.to_local(Clock.now()).date }

// Returns none for the calendar's last day.
pub fn end_of(day: Date) -> Moment? {
  settings.Given<Shop>.get().zone.start_of_day(try day.plus_days(1))
}

pub fn policy() -> Policy { settings.Given<Shop>.get().policy }
