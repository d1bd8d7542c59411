// People's names, signing in, and a user's own account.
import calls
import server/backend { Password, Session, User }
import ./names
import ./roles { Role }
import ./state { database, State }

pub type UserName = Text
  where not it.is_blank() and it.char_count() <= 100, "Enter a name of up to 100 characters."

// Everyone's name, by their id. A name is saved with its number, as in "Ann Lee (2)". An older
// office may have saved namesakes without one, and those are numbered in the order they were added.
pub fn shown_names(db: State) -> Map<Text, Text> {
  var shown = Map<Text, Text>(), taken = Set<Text>()
  for row in db.names.all() { shown[row.key()] = take_free_name(edit taken, row.value()) }
  shown
}

// For someone who has no name yet. The history has to tell people apart, so they can't have
// another's.
pub fn give_name(edit db: State, id: Str, wanted: UserName) {
  var taken = Set.of(shown_names(db).map((_, name) => names.key_of(name)))
  db.names.insert(id, take_free_name(edit taken, wanted))
}

// This first saves any number that an older office left out, so that nobody moves up.
pub fn remove_name(edit db: State, id: Str) {
  for member_id, name in shown_names(db) {
    if db.names.get(member_id) != name { db.names.put(member_id, name) }
  }

  db.names.remove(id)
}

// Adds the lowest free number, from 2, to a name whose key is in `taken`.
fn take_free_name(edit taken: Set<Text>, wanted: Str) -> Text {
  var name = Text(wanted), number = 1
  while not taken.add(names.key_of(name)) {
    number += 1
    name = "{wanted} ({number})"
  }

  name
}

export query my_name(user: User, db: State) -> Text { shown_names(db).get(user.id) else "" }

export query is_clerk(user: User) -> Bool { user.role >= Role.clerk.rank() }
export query is_chief(user: User) -> Bool { user.role >= Role.chief.rank() }

// People join only by an invitation (people.stet). The page never calls this, which is here to tell
// any other caller so.
export mutation join(
  edit _: Session,
  name: UserName,
  email: Text,
  password: Password,
  code: Text?,
) by anyone {
  safe to repeat

  _ = (name, email, password, code)  // These stay so that a call is read as it always was.
  fail calls.forbidden("You need an invitation to join.")
}

export mutation sign_in(edit session: Session, email: Text, password: Password) by anyone {
  safe to repeat

  backend.sign_in(edit session, email, password, database)
}

export mutation change_password(
  edit session: Session,
  user: User,
  old_password: Password,
  new_password: Password,
) {
  backend.change_password(edit session, user, old_password, new_password, database, (_, _) => {})
}
