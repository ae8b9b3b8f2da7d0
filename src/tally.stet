// How the lists add up, which only the case's officer sees.
import fields
import ../share/ranking { all_seats, Seat }
import ./choice { Lists, Mark }
import ./records { Round }

pub type Standing = appointed | named | in_reserve | struck | conflict | withdrew

pub data Line {
  key seat: Seat,
  name: Text,
  complainant: Mark,
  holder: Mark,
  combined: Int?,
  standing: Standing,
  reason: Text,
}

pub Line is fields.Fields

// The best come first, and those who were struck last.
pub fn lines(lists: Lists, round: Round) -> List<Line> {
  all_seats
    .map(seat => line(lists, round, seat))
    .sorted_by(it => (it.combined is none, it.combined else 0))
}

fn line(lists: Lists, round: Round, seat: Seat) -> Line {
  Line {
    seat,
    name: round.name_at(seat),
    complainant: choice.mark(lists.complainant, seat),
    holder: choice.mark(lists.holder, seat),
    combined: choice.combined_rank(lists, seat),
    standing: standing(lists, round, seat),
    reason: round.exclusions.first_where(it => it.seat == seat)?.reason else "",
  }
}

fn standing(lists: Lists, round: Round, seat: Seat) -> Standing {
  if round.appointed == seat { return :appointed }
  if round.exclusions.first_where(it => it.seat == seat) is some(exclusion) {
    return if exclusion.cause is :conflict { :conflict } else { :withdrew }
  }

  if choice.combined_rank(lists, seat) is none { return :struck }
  if round.appointed is none and choice.best(lists, round.ruled_out()) == seat {
    :named
  } else {
    :in_reserve
  }
}
