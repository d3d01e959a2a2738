// Joining, signing in, and a user's own account.
import calls { Edit }
import error
import unicode
import server/backend { Password, Session, User }
import ../share/joining { anyone_may_join }
import ./access
import ./account_mail
import ./spelling
import ./state { database, State }

pub type UserName = state.UserName

pub fn name_of(db: State, user_id: Str) -> Text { db.names.get(user_id) else "" }

// Leads appoint people by name, so nobody may take one that's someone else's.
pub fn set_name(edit db: State, user_id: Str, name: UserName) {
  if db.names.get(user_id) == name { return }  // It may be from before today's rules.
  if spelling.shows_nothing(name) { fail error.bad_request("Enter a name.") }
  if db.is_anothers_name(user_id, name) {
    fail error.bad_request("Someone here already goes by that name. Add an initial or a handle.")
  }

  db.names.put(user_id, name)
}

export mutation rename(user: User, edit db: State, change: Edit<UserName>) -> UserName {
  name = change.over(access.person_name(db, user.id))
  set_name(edit db, user.id, name)
  name
}

pub data Me { id: Text, name: UserName, is_lead: Bool }

export query me(user: User, db: State) -> Me {
  Me { id: user.id, name: access.person_name(db, user.id), is_lead: access.is_lead(user) }
}

pub data Named { id: Text, name: Text }

export query everyone(_user: User, db: State) -> List<Named> {
  named = db.names.all().map(row => Named { id: row.key(), name: row.value() })
  named.sorted_by(it => unicode.name_key(it.name))
}

// The page calls this twice: the first call mails a code, and the second brings it. Without that, a
// stranger could take someone's address, and be given their place by a lead who goes by it. The
// function that's passed last runs in the transaction that adds the user. It can refuse them or
// save rows.
export mutation join(
  edit session: Session,
  name: UserName,
  email: Text,
  password: Password,
  code: Text?,
) by anyone {
  safe to repeat

  if not anyone_may_join { fail calls.forbidden("You need an invitation to join.") }
  account_mail.check_can_send()
  backend.sign_up_with_code(edit session, email, password, code, database, (draft, user) => {
    set_name(edit draft.state, user.id, name)
  })
}

export mutation sign_in(edit session: Session, email: Text, password: Password) by anyone {
  safe to repeat

  backend.sign_in(edit session, email, password, database)
}

export mutation change_password(
  edit session: Session,
  user: User,
  old_password: Password,
  new_password: Password,
) {
  backend.change_password(edit session, user, old_password, new_password, database, (_, _) => {})
}
