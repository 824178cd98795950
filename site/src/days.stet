// The days that a round was walked on, and the times of its calls.
import json { Json }
import locale
import time { Date }

// This moment, moved so that in UTC it reads as her own clock does. Every date and time comes
// from this. An answer always has a date, so a device that doesn't know its time zone goes by UTC.
fn read_local_clock() -> Moment {
  now = Clock.now()
  now + (locale.utc_offset(now) else 0s)
}

pub fn read_today() -> Date { time.date(read_local_clock()) }

// What her clock showed. It has no zone, so it reads the same wherever the round is opened.
pub data LocalTime { day: Date, hour: time.Hour, minute: time.MinuteOrSecond }
pub LocalTime is Json

pub fn LocalTime.text(self) -> Text { "{@day} {@hour.zero_pad(2)}:{@minute.zero_pad(2)}" }

pub fn read_local_time() -> LocalTime {
  local = read_local_clock()
  of_day = time.time_of_day(local)
  LocalTime { day: time.date(local), hour: of_day.hour, minute: of_day.minute }
}

pub fn time_to_midnight() -> Duration {
  local = read_local_clock()
  time.date(local).start_of_day() + 24h - local
}

// The dates that a report bears: its one day, or its earliest and latest. A clock can be put back,
// so the days may come in any order.
pub fn date_range(days: [Date]) -> List<Date> {
  claim match result {
    [] => days.is_empty()
    [only] => days.has(only) and every day in days { day == only }
    [earliest, latest] => earliest != latest
      and days.has(earliest)
      and days.has(latest)
      and every day in days { earliest <= day <= latest }
    else => false
  }

  (some(earliest), some(latest)) = (days.min(), days.max()) else return []
  if earliest == latest { [earliest] } else { [earliest, latest] }
}
