// Proves that what's in a list makes no difference to what anyone else is shown. Nothing calls this
// code. Each proof asks a query, rewrites one list, asks again and compares the answers.
import extra/data_table { Query }
import server/backend { Now, User }
import server/private_rows { Private }
import ../share/ranking { Ranking }
import ./cases
import ./docket { Shelf }
import ./roles { Role }
import ./state { State }

// One list that has been sent, and something else that it could have said.
pub data Rewrite { case_id: Text, round: Int, is_holders: Bool, instead: Ranking }

type Answer<T, E> = replied(T) | refused(E)

fn answer<T, E>(query: fn() -> T fails E) -> Answer<T, E> {
  :replied(query() catch refusal { return :refused(refusal) })
}

// Returns false, and changes nothing, if there's no such list or if the user may read it.
fn rewrite_hidden_list(edit db: State, user: User, now: Moment, rewrite: Rewrite) -> Bool {
  key = (rewrite.case_id, rewrite.round)
  var lists = db.lists.get(key) else return false
  author = (if rewrite.is_holders { lists.holder?.owner } else { lists.complainant?.owner })
    else return false
  email = db.people.get(user.id)?.email else return false
  if email == author or is_officer_after_closing(db, user, email, now, rewrite.case_id) {
    return false
  }

  other = Private(author, rewrite.instead)
  if rewrite.is_holders { lists.holder = other } else { lists.complainant = other }
  db.lists.put(key, lists)
  true
}

// This doesn't call access.stet, or a mistake there would change the claim along with the code. By
// a Case's `where`, its officer is neither of its sides.
fn is_officer_after_closing(db: State, user: User, email: Str, now: Moment, id: Str) -> Bool {
  case = db.cases.get(id) else return false
  round = case.round else return false
  lists = db.lists.get((id, round.number))
  has_closed = (case.closing?.closed_at else now) >= round.deadline
    or (lists?.complainant is not none and lists?.holder is not none)
    or round.appointed is not none
    or not round.exclusions.is_empty()
  has_closed and case.officer?.email == email and user.role >= Role.officer.rank()
}

pub fn no_case_shows_a_hidden_list(
  edit db: State,
  user: User,
  now: Now,
  id: Text,
  rewrite: Rewrite,
) -> ProofOnly<Bool> fails nothing {
  claim result

  before = answer(() => cases.get(user, db, now, id))
  if not rewrite_hidden_list(edit db, user, now, rewrite) { return proof_only(true) }
  after = answer(() => cases.get(user, db, now, id))
  proof_only(identical(before, after))
}

pub fn own_cases_show_no_hidden_list(
  edit db: State,
  user: User,
  now: Now,
  rewrite: Rewrite,
) -> ProofOnly<Bool> fails nothing {
  claim result

  before = answer(() => docket.mine(user, db, now))
  if not rewrite_hidden_list(edit db, user, now, rewrite) { return proof_only(true) }
  after = answer(() => docket.mine(user, db, now))
  proof_only(identical(before, after))
}

pub fn docket_shows_no_hidden_list(
  edit db: State,
  user: User,
  now: Now,
  shelf: Shelf,
  query: Query,
  rewrite: Rewrite,
) -> ProofOnly<Bool> fails nothing {
  claim result

  before = answer(() => docket.desk(user, db, now, shelf, query))
  if not rewrite_hidden_list(edit db, user, now, rewrite) { return proof_only(true) }
  after = answer(() => docket.desk(user, db, now, shelf, query))
  proof_only(identical(before, after))
}
