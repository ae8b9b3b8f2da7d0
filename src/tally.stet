// How the lists add up, which only the case's officer sees.
import fields
import ../share/ranking { all_seats, Seat }
import ./choice { Lists, Mark }
import ./records { Round }

pub type Standing = appointed | named | in_reserve | struck | conflict | withdrew

pub data Line {
  key seat: Seat,
  name: Text,
  complainant: Mark,
  holder: Mark,
  combined: Int?,
  standing: Standing,
  reason: Text,
}

pub Line is fields.Fields

// The best come first, and those who were struck last.
pub fn lines(lists: Lists, round: Round) -> List<Line> {
  claim every seat: Seat { result.count(it => it.seat == seat) == 1 }
  claim every shown in result { is_true_of(shown, lists, round) }
  claim every i in 1..result.size { may_precede(result[i - 1], result[i]) }

  all_seats
    .map(seat => line(lists, round, seat))
    .sorted_by(it => (it.combined is none, it.combined else 0))
}

fn line(lists: Lists, round: Round, seat: Seat) -> Line {
  Line {
    seat,
    name: round.name_at(seat),
    complainant: choice.mark(lists.complainant, seat),
    holder: choice.mark(lists.holder, seat),
    combined: choice.combined_rank(lists, seat),
    standing: standing(lists, round, seat),
    reason: round.exclusions.first_where(it => it.seat == seat)?.reason else "",
  }
}

fn standing(lists: Lists, round: Round, seat: Seat) -> Standing {
  if round.appointed == seat { return :appointed }
  if round.exclusions.first_where(it => it.seat == seat) is some(exclusion) {
    return if exclusion.cause is :conflict { :conflict } else { :withdrew }
  }

  if choice.combined_rank(lists, seat) is none { return :struck }
  if round.appointed is none and choice.best(lists, round.ruled_out()) == seat {
    :named
  } else {
    :in_reserve
  }
}

// ## What the table has to say

spec fn is_true_of(shown: Line, lists: Lists, round: Round) -> Bool {
  seat = shown.seat
  is_named = round.appointed is none and choice.best(lists, round.ruled_out()) == seat
  shown.name == round.candidates[seat].panelist.name
    and shown.complainant == choice.mark(lists.complainant, seat)
    and shown.holder == choice.mark(lists.holder, seat)
    and shown.combined == choice.combined_rank(lists, seat)
    and (shown.standing is :named) == is_named
    and (shown.standing is :appointed) == (round.appointed == seat)
    and match shown.standing {
      :conflict => round.exclusions.any(it => it.seat == seat and it.cause is :conflict)
      :withdrew => round.exclusions.any(it => it.seat == seat and it.cause is :withdrawal)
      :struck => choice.is_struck(lists, seat)
      :in_reserve => not choice.is_struck(lists, seat) and not round.ruled_out().has(seat)
      :named | :appointed => true
    }
}

spec fn may_precede(upper: Line, lower: Line) -> Bool {
  below = lower.combined else return true
  upper.combined is some(above) and (above < below or (above == below and upper.seat < lower.seat))
}
