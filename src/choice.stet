// The rule that picks a panelist from the two lists. It knows nothing of cases or of who is asking.
import ../share/ranking { Ranking, Seat, slate_size }

// A list is none if its side didn't send one.
pub data Lists { complainant: Ranking?, holder: Ranking? }

// What one side has said about one candidate.
type Mark = ranked(Int) | struck | no_preference

fn mark(list: Ranking?, seat: Seat) -> Mark {
  claim match result {
    :ranked(rank) => list is some(ranking) and ranking.get(rank - 1) == seat
    :struck => strikes(list, seat)
    :no_preference => list is none
  }

  ranking = list else return :no_preference
  position = ranking.find(seat) else return :struck
  :ranked(position + 1)
}

// Returns none if either side has struck the candidate.
fn combined_rank(lists: Lists, seat: Seat) -> Int? {
  claim (result is none) == is_struck(lists, seat)
  claim if result is some(sum) { sum == total(lists, seat) }

  (try points(mark(lists.complainant, seat))) + (try points(mark(lists.holder, seat)))
}

fn points(given: Mark) -> Int? {
  match given {
    :ranked(rank) => rank
    :struck => none
    :no_preference => 0
  }
}

// Names the best candidate who isn't struck or `ruled_out`, or none if nobody is left.
pub fn best(lists: Lists, ruled_out: [Seat]) -> Seat? {
  claim if result is some(chosen) {
    is_left(lists, ruled_out, chosen) and every other: Seat {
      if other != chosen and is_left(lists, ruled_out, other) { beats(lists, chosen, other) }
    }
  } else {
    every seat: Seat { not is_left(lists, ruled_out, seat) }
  }

  var leader: (Seat, Int)? = none
  for seat in 0..slate_size {
    if ruled_out.has(seat) { continue }
    rank = combined_rank(lists, seat) else continue

    // Only a lower rank takes the lead, so a tie goes to whoever was offered first.
    if leader is some((_, leading)) and leading <= rank { continue }
    leader = (seat, rank)
  }

  leader?.0
}

// ## The rule as the spec words it
// Only the claims use these, so they check the code above and share nothing with it.

spec fn strikes(list: Ranking?, seat: Seat) -> Bool {
  list is some(ranking) and not ranking.has(seat)
}

spec fn is_struck(lists: Lists, seat: Seat) -> Bool {
  strikes(lists.complainant, seat) or strikes(lists.holder, seat)
}

spec fn is_left(lists: Lists, ruled_out: [Seat], seat: Seat) -> Bool {
  not is_struck(lists, seat) and not ruled_out.has(seat)
}

spec fn rank_in(list: Ranking?, seat: Seat) -> Int {
  if list is some(ranking) and ranking.find(seat) is some(position) { position + 1 } else { 0 }
}

spec fn total(lists: Lists, seat: Seat) -> Int {
  rank_in(lists.complainant, seat) + rank_in(lists.holder, seat)
}

spec fn beats(lists: Lists, a: Seat, b: Seat) -> Bool {
  total(lists, a) < total(lists, b) or (total(lists, a) == total(lists, b) and a < b)
}

// ## What would harm a side

// However the two sides use their strikes, they can't block the case.
pub proof fn someone_is_always_named(lists: Lists) { claim best(lists, []) is not none }

// Nobody is named while there's someone left whom both sides put higher.
pub proof fn both_sides_are_never_overruled(
  first: Ranking,
  second: Ranking,
  ruled_out: [Seat],
  passed: Seat,
) {
  claim if best(Lists { complainant: first, holder: second }, ruled_out) is some(chosen)
      and not ruled_out.has(passed) {
    not (puts_higher(first, passed, chosen) and puts_higher(second, passed, chosen))
  }
}

spec fn puts_higher(ranking: Ranking, a: Seat, b: Seat) -> Bool {
  any i in 0..ranking.size {
    any j in 0..i { ranking[j] == a and ranking[i] == b }
  }
}

// The rule doesn't favor the complainant or the holder.
pub proof fn sides_count_equally(first: Ranking?, second: Ranking?, ruled_out: [Seat]) {
  claim best(Lists { complainant: first, holder: second }, ruled_out)
    == best(Lists { complainant: second, holder: first }, ruled_out)
}

// A side that stays silent can't cost the other its first choice.
pub proof fn silence_costs_the_other_side_nothing(only: Ranking) {
  claim best(Lists { complainant: only, holder: none }, []) == only[0]
}
