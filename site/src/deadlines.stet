// Showing and choosing deadlines, in the reader's time zone.
import locale
import time
import widgets/relative_time { RelativeTime }

pub view Deadline(at: Moment) {
  <strong style.white-space="nowrap">{locale.date_time(at)}</strong>
  " "
  <span style.white-space="nowrap">"(" <TimeLeft until={at}/> ")"</span>
}

// RelativeTime rounds down to its largest unit, so it would give nearly 14 days as "in 1 week".
view TimeLeft(until: Moment) {
  var now = Clock.now()

  task keep_up {
    loop {
      await sleep(1m)
      @now = Clock.now()
    }
  }

  if days_in(until - @now) is some(days) {
    <time datetime="{until}" title={locale.date_time(until)}>"in {days} days"</time>
  } else {
    <RelativeTime at={until}/>
  }
}

// To the nearest day. Returns none for less than 48 hours.
fn days_in(left: Duration) -> Int? {
  claim (result is none) == (left < 48h)
  claim if result is some(days) { days * 24 - 12 <= left.ms() / 3_600_000 < days * 24 + 12 }

  if left < 48h { return none }
  (left.ms() + 12h.ms()) / 24h.ms()
}

expect [-72h, 48h - 1ms, 48h, 60h - 1ms, 60h, 24h * 90].map(days_in) == [none, none, 2, 2, 3, 90]

// Suggests the end of the working day, some days after `from` or else after today, or `earliest` if
// that's later.
pub view DeadlineField(label: Str, days: Int, from: Moment? = none, earliest: Moment? = none) {
  var suggested =
    max(end_of_day((from else Clock.now()) + 24h * days), earliest else Moment.epoch())

  <div>
    <label>
      {label}
      <input type="datetime-local" name="deadline" value={@suggested} required/>
    </label>
  </div>
}

fn end_of_day(moment: Moment) -> Moment {
  day = locale.local_date(moment) else return moment
  locale.moment_at(day, time.TimeOfDay { hour: 17, minute: 0, second: 0, ms: 0 }) else moment
}
