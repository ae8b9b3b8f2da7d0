// A case's history, newest first.
import locale
import /src/history { Happening }

pub view Timeline(happenings: List<Happening>) {
  <ol class="timeline" aria-label="History">
    for position, happening in reverse happenings key position {
      <li>
        <p>
          {happening.text}
          if happening.deadline is some(due) { " Due by {locale.date_time(due)}." }
          if happening.is_confidential {
            " " <span class="badge warning">"only you see this"</span>
          }
        </p>
        if not happening.reason.is_empty() { <q>{happening.reason}</q> }
        <small class="muted">{locale.date_time(happening.at)}</small>
      </li>
    }
  </ol>
}
