// The days that a round was walked on.
import locale
import time { Date }

// An answer always has a date, so a device that doesn't know its own time zone goes by UTC.
pub fn read_today() -> Date {
  now = Clock.now()
  locale.local_date(now) else time.date(now)
}

pub fn time_to_midnight() -> Duration {
  now = Clock.now()
  local = now + (locale.utc_offset(now) else 0s)
  time.date(local).start_of_day() + 24h - local
}

// The dates that a report bears: its one day, or its earliest and latest. A clock can be put back,
// so the days may come in any order.
pub fn date_range(days: [Date]) -> List<Date> {
  claim match result {
    [] => days.is_empty()
    [only] => days.has(only) and every day in days { day == only }
    [earliest, latest] => earliest != latest
      and days.has(earliest)
      and days.has(latest)
      and every day in days { earliest <= day <= latest }
    else => false
  }

  (some(earliest), some(latest)) = (days.min(), days.max()) else return []
  if earliest == latest { [earliest] } else { [earliest, latest] }
}
