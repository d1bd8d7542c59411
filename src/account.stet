// Joining, signing in, and a user's own account.
import calls
import server/backend { Password, Session, User }
import ../share/joining { anyone_may_join }
import ./account_mail
import ./names
import ./roles { Role }
import ./state { database, State }

pub type UserName = state.UserName

// Everyone's name, by their id. The history has to tell people apart, so whoever was added later
// with a name that's taken is shown as "Ann Lee (2)".
pub fn shown_names(db: State) -> Map<Text, Text> {
  var shown = Map<Text, Text>(), taken = Set<Text>()
  for row in db.names.all() {
    var name = Text(row.value()), number = 1
    while not taken.add(names.key_of(name)) {
      number += 1
      name = "{row.value()} ({number})"
    }

    shown[row.key()] = name
  }

  shown
}

export query my_name(user: User, db: State) -> Text { shown_names(db).get(user.id) else "" }

export query is_clerk(user: User) -> Bool { user.role >= Role.clerk.rank() }
export query is_chief(user: User) -> Bool { user.role >= Role.chief.rank() }

// The page calls this twice: the first call mails a code, and the second brings it. Without that, a
// stranger could take someone's address, and be given their records by staff who go by it. The
// function that's passed last runs in the transaction that adds the user. It can refuse them or
// save rows.
export mutation join(
  edit session: Session,
  name: UserName,
  email: Text,
  password: Password,
  code: Text?,
) by anyone {
  safe to repeat

  if not anyone_may_join { fail calls.forbidden("You need an invitation to join.") }
  account_mail.check_can_send()
  backend.sign_up_with_code(edit session, email, password, code, database, (draft, user) => {
    draft.state.names.insert(user.id, name)
  })
}

export mutation sign_in(edit session: Session, email: Text, password: Password) by anyone {
  safe to repeat

  backend.sign_in(edit session, email, password, database)
}

export mutation change_password(
  edit session: Session,
  user: User,
  old_password: Password,
  new_password: Password,
) {
  backend.change_password(edit session, user, old_password, new_password, database, (_, _) => {})
}
