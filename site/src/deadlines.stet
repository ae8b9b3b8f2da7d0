// Showing and choosing deadlines, in the reader's time zone.
import locale
import time
import widgets/relative_time { RelativeTime }

pub view Deadline(at: Moment) {
  <strong style.white-space="nowrap">{locale.date_time(at)}</strong>
  " "
  <span style.white-space="nowrap">"(" <RelativeTime at={at}/> ")"</span>
}

// Suggests the end of the working day, some days after `from` or else after today, or `earliest` if
// that's later.
pub view DeadlineField(label: Str, days: Int, from: Moment? = none, earliest: Moment? = none) {
  var suggested =
    max(end_of_day((from else Clock.now()) + 24h * days), earliest else Moment.epoch())

  <div>
    <label>
      {label}
      <input type="datetime-local" name="deadline" value={@suggested} required/>
    </label>
  </div>
}

fn end_of_day(moment: Moment) -> Moment {
  day = locale.local_date(moment) else return moment
  locale.moment_at(day, time.TimeOfDay { hour: 17, minute: 0, second: 0, ms: 0 }) else moment
}
