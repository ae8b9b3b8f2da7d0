// Joining, signing in, and a user's own account.
import calls { Edit }
import server/backend { Password, Session, User }
import ./access
import ./account_mail
import ./addresses
import ./records { Name, Person }
import ./roles { Role }
import ./state { database, State }

pub fn name_of(db: State, user_id: Str) -> Text { db.people.get(user_id)?.name else "" }

pub data Me { name: Name, email: Text, is_officer: Bool, is_admin: Bool }

export query me(user: User, db: State) -> Me {
  Person { name, email } = access.person(db, user)
  Me {
    name,
    email: Text(email),
    is_officer: access.is_officer(user),
    is_admin: user.role >= Role.admin.rank(),
  }
}

// A case keeps the name that its officer had when they took it.
export mutation rename(user: User, edit db: State, change: Edit<Name>) -> Name {
  person = access.person(db, user)
  name = change.over(person.name)
  db.people.put(user.id, Person { ..person, name })
  name
}

// The page calls this twice: the first call mails a code, and the second brings it. Without that, a
// stranger could take someone's address, and with it a complaint that's served there. The
// function that's passed last runs in the transaction that adds the user. It can refuse them or
// save rows.
export mutation join(
  edit session: Session,
  name: Name,
  email: Text,
  password: Password,
  code: Text?,
) by anyone {
  safe to repeat

  account_mail.check_can_send()
  login = addresses.visitors_account_name(email)
  backend.sign_up_with_code(edit session, login, password, code, database, (draft, user) => {
    draft.state.people.insert(user.id, Person {
      name,
      email: addresses.to_save(draft.state, email),
    })
  })
}

export mutation sign_in(edit session: Session, email: Text, password: Password) by anyone {
  safe to repeat

  backend.sign_in(edit session, addresses.visitors_account_name(email), password, database)
}

export mutation change_password(
  edit session: Session,
  user: User,
  old_password: Password,
  new_password: Password,
) {
  backend.change_password(edit session, user, old_password, new_password, database, (_, _) => {})
}
