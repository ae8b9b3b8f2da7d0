// How a panelist has fallen through before, as an officer who is picking five reads it.
import /src/track_records { Counts, TrackRecord }

pub view TrackRecordNote(record: TrackRecord?) {
  known = record else return
  counts = phrases(known.counts)

  if not counts.is_empty() { <small class="counts">{counts.join(" · ")}</small> }
}

fn phrases(counts: Counts) -> List<Text> {
  Counts { conflicts, declines, no_answers, withdrawals } = counts
  all = [
    (conflicts, conflicts.with_noun("conflict", "conflicts")),
    (declines, declines.with_noun("decline", "declines")),
    (no_answers, "{no_answers.with_noun("time", "times")} passed over for not answering"),
    (withdrawals, withdrawals.with_noun("withdrawal", "withdrawals")),
  ]

  all.filter(((count, _)) => count > 0).map(((_, phrase)) => phrase)
}
