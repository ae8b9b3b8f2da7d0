// How a panelist has fallen through before, as an officer who is picking five reads it.
import icons { Icon }
import /src/records { Cause }
import /src/track_records { Counts, TrackRecord }

pub view TrackRecordNote(record: TrackRecord) {
  counts = phrases(record.counts)

  if not counts.is_empty() { <small class="counts">{counts.join(" · ")}</small> }
  if not record.flags.is_empty() {
    <div class="flags">
      <strong class="warning"><Icon name={icons.flag}/>"In a case that shares a side"</strong>
      for flag in record.flags {
        <p>
          "{flag.reference}: {what_happened(flag.cause)}. "
          if flag.reason is some(reason) {
            <q>{reason}</q>
          } else {
            <span class="muted">"Only that case's officer sees why."</span>
          }
        </p>
      }
    </div>
  }
}

table what_happened(cause: Cause) -> Str {
  :conflict   => "had a conflict"
  :declined   => "declined"
  :no_answer  => "didn't answer"
  :withdrawal => "withdrew"
}

fn phrases(counts: Counts) -> List<Text> {
  Counts { conflicts, declines, no_answers, withdrawals } = counts
  all = [
    (conflicts, conflicts.with_noun("conflict", "conflicts")),
    (declines, declines.with_noun("decline", "declines")),
    (no_answers, "{no_answers.with_noun("time", "times")} passed over for not answering"),
    (withdrawals, withdrawals.with_noun("withdrawal", "withdrawals")),
  ]

  all.filter(((count, _)) => count > 0).map(((_, phrase)) => phrase)
}
