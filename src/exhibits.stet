// The files that a side puts in as evidence. Everyone in the case can open them.
import calls { Upload }
import server/backend { After, Request, Tx, User }
import server/backend_uploads { SavedFile }
import server/http
import ../share/places { Place }
import ./access
import ./history
import ./records { Exhibit }
import ./state { database, State }

export mutation add(_user: User, id: Text, file: Upload<10_000_000>) -> After<NewExhibit, ()> {
  run in background

  After(NewExhibit { case_id: id, file })
}

data NewExhibit { case_id: Text, file: Upload<10_000_000> }

NewExhibit is backend_uploads.Change {
  fn save(self, user: User, edit db: State, edit tx: Tx, file: SavedFile) {
    (_, side) = access.case_as_party(db, user, @case_id)

    // Until they respond, the holder may turn out to be the wrong person.
    if side is :holder and not db.responses.has(@case_id) {
      fail calls.invalid("Send your response before you add evidence.")
    }

    db.exhibits.insert((@case_id, tx.new_id()), Exhibit { file, side, added_at: tx.now })
    history.record(edit db, edit tx, @case_id, :exhibit_added(file.name))
  }
}

pub data Listed { key id: Text, name: Text, side: Place, added_at: Moment }

export query list(user: User, db: State, id: Text) -> List<Listed> {
  access.exhibits(db, user, id).map(((key, exhibit)) => Listed {
    id: key.1,
    name: exhibit.file.name,
    side: exhibit.side,
    added_at: exhibit.added_at,
  })
}

// A picture opens in the browser, and anything else is downloaded.
pub fn send(
  caller: http.SignedIn<Text>,
  edit out: http.Stream,
  request: Request,
  id: Str,
  exhibit_id: Str,
) {
  folder = database.upload_folder()
  backend_uploads.send(request, caller, database.state(), folder, edit out, (db, user) => {
    access.exhibit(db, user, id, exhibit_id).file
  })
}
