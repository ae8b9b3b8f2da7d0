// The part of a case's history that's open to everyone in it. The claim says exactly what that is,
// which lets privacy.stet compare two histories that differ by a conflict or a request.
import ./records { Entry }
import ./state { State }

pub type Row = ((Text, Text), Entry)

pub fn rows_of(db: State, case_id: Str) -> List<Row> {
  claim result == db.history.entries().filter(row => is_open_in(case_id, row))

  whole = db.history.all().under(case_id).to_list()
  rows = whole.filter(((_, entry)) => not entry.event.is_confidential())

  // Both lists are in the order of their keys, and each has the other's rows, so they're equal.
  spec all = db.history.entries()
  spec expected = all.filter(row => is_open_in(case_id, row))
  prove is_in_order(whole)
  prove is_in_order(rows)
  prove is_in_order(expected)
  prove every row in rows { row.0.0 == case_id and db.history.row(row.0) == row.1 }
  prove every row in rows {
    any other in all { other.0 == row.0 }
  }

  prove every row in rows { all.has(row) }
  prove every row in rows { expected.has(row) }
  prove every row in expected { row.0.0 == case_id and db.history.row(row.0) == row.1 }
  prove every row in expected { whole.map(it => it.0).has(row.0) }
  prove every row in expected { whole.has(row) }
  prove every row in expected { rows.has(row) }
  proof same_rows_in_order(rows, expected)
  rows
}

spec fn is_open_in(case_id: Str, row: Row) -> Bool {
  row.0.0 == case_id
    and row.1.event is not (:conflict(_)
      | :asked(_, _)
      | :accepted(_)
      | :declined(_)
      | :answer_overdue(_)
      | :no_answer(_))
}

spec fn is_in_order(rows: [Row]) -> Bool {
  every i in 0..rows.size {
    every j in 0..i { rows[j].0 < rows[i].0 }
  }
}

proof fn same_rows_in_order(a: [Row], b: [Row]) {
  require is_in_order(a) and is_in_order(b)
  require every row in a { b.has(row) }
  require every row in b { a.has(row) }
  claim a == b

  if a.size > 0 { same_rows_in_order(a[1..], b[1..]) }
}
