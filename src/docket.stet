// The lists of cases: a party's own, and the whole desk's for an officer.
import calls { CallError }
import fields
import text_search
import extra/data_table { Query, ServerPage }
import server/backend { Now, Request, User }
import server/members { Members }
import server/saved_state { Database }
import ../share/places { Place }
import ../share/stages { Stage }
import ./access { Involvement }
import ./progress
import ./state { database, State }

pub data Summary {
  key id: Text,
  reference: Text,
  domain: Text,
  complainant: Text,
  holder: Text?,
  officer: Text?,
  place: Place,
  stage: Stage,
  due: Moment?,
  is_your_move: Bool,
}

pub Summary is fields.Fields

// The cases in which the user is a party, newest first.
export query mine(user: User, db: State, now: Now) -> List<Summary> {
  access.own_cases(db, user).reversed().map(found => summary(db, found, now))
}

pub type Shelf = to_do | yours | open | closed

pub data ShelfSize { key shelf: Shelf, size: Int }
pub data Docket { sizes: List<ShelfSize>, page: ServerPage<Summary> }

// A query that takes `db` can't read the accounts, and a proof can't call one that doesn't. So the
// proofs of the docket's privacy call `desk_of`, and these claims carry them over to this export.
export query desk(user: User, request: Request, now: Now, shelf: Shelf, query: Query) -> Docket {
  // `desk_of` is given this user's own request, and the rows and the accounts as they're saved.
  claim before desk_of(asker, _, _, at, on, wanted) {
    identical(asker, user) and at == now and on == shelf and identical(wanted, query)
  }

  claim before desk_of(_, rows, _, _, _, _) {
    any Database<State>.state returned saved { identical(saved.value, rows) }
  }

  claim before desk_of(_, _, members, _, _, _) {
    any Database<State>.members returned saved { identical(saved.value, members) }
  }

  // The page is sent just what that gives, whether it's a docket or a refusal.
  claim if succeeds {
    any desk_of returned answer { identical(answer, result) }
  }

  claim if fails CallError(refusal) {
    any desk_of failed given { identical(given, refusal) }
  }

  accounts = database.members()
  database.read(request, db => desk_of(user, db, accounts, now, shelf, query))
}

pub fn desk_of(
  user: User,
  db: State,
  accounts: Members,
  now: Moment,
  shelf: Shelf,
  query: Query,
) -> Docket {
  all = access.desk_cases(db, user).map(found => desk_row(db, accounts, found, now))
  words = query.search_words()
  var rows = all.filter(row => is_on(shelf, row) and words.all(word => mentions(row, word)))
  order = query.order("reference")
  sort(edit rows, order.field)
  if order.is_descending { rows.reverse() }
  Docket {
    sizes: Shelf.all.map(it => ShelfSize { shelf: it, size: all.count(row => is_on(it, row)) }),
    page: query.page_of(rows),
  }
}

// A case whose officer has left is waiting for any other, whatever its stage.
pub fn desk_row(db: State, accounts: Members, found: Involvement, now: Moment) -> Summary {
  var row = summary(db, found, now)
  if found.place is :colleague and access.needs_new_officer(db, accounts, found.case) {
    row.is_your_move = true
  }

  row
}

pub fn summary(db: State, found: Involvement, now: Moment) -> Summary {
  Involvement { id, case, place } = found
  stage = progress.stage_of(db, id, case, now)
  Summary {
    id,
    reference: case.complaint.reference,
    domain: case.complaint.domain,
    complainant: case.complaint.complainant.name,
    holder: case.service?.holder.name,
    officer: case.officer?.name,
    place,
    stage,
    due: progress.deadline_of(case, stage),
    is_your_move: progress.is_move_of(place, db, id, case, stage, now),
  }
}

fn is_on(shelf: Shelf, row: Summary) -> Bool {
  match shelf {
    :to_do => row.is_your_move
    :yours => row.place is :officer and row.stage is not :closed
    :open => row.stage is not :closed
    :closed => row.stage is :closed
  }
}

fn mentions(row: Summary, word: Str) -> Bool {
  names = "{row.complainant} {row.holder else ""} {row.officer else ""}"
  text_search.contains("{row.reference} {row.domain} {names}", word)
}

// The rows come in the order of filing, which is that of their references.
fn sort(edit rows: List<Summary>, field: Str) {
  match field {
    "domain" => rows.sort_by(row => row.domain[..])
    "stage" => rows.sort_by(row => Int(row.stage))
    "due" => rows.sort_by(row => (row.due is none, row.due else Moment.epoch()))
    else => {}
  }
}
