// Signing in, and a user's own account. Nobody joins by themselves, since the register is a
// roadmap.
import calls { Seen }
import server/backend { Password, Session, Tx, User }
import ../share/direction { isolated }
import ../share/roles
import ../share/roles { Duty, Role }
import ./naming
import ./rows { UserName }
import ./sameness
import ./state { database, State }

pub fn name_of(db: State, user_id: Str) -> Text { db.names.get(user_id) else "" }

fn all_names(db: State) -> List<(Text, Text)> {
  db.names.all().to_list().map(((id, name)) => (id, Text(name)))
}

pub fn check_new_name(db: State, id: Str, name: Str) {
  naming.check_new(name, :person, id, all_names(db))
}

// The page offers only what's in `duties`, so it doesn't test roles itself.
pub data Me { name: Text, role: Role, duties: List<Duty> }

export query me(user: User, db: State) -> Me {
  role = roles.with_rank(user.role)
  Me { name: name_of(db, user.id), role, duties: Duty.all.filter(duty => role.keeps(duty)) }
}

export mutation rename(user: User, edit db: State, edit tx: Tx, seen: Seen<Text>, name: UserName) {
  claim succeeds == may_rename(old db, user.id, seen.value, name)
  claim if succeeds { db.names.row(user.id) == name }
  claim db.differs_only_in_name(old db, user.id) and identical(tx.members, (old tx).members)

  change_name(edit db, edit tx, user.id, seen, name)
}

// Whether the form showed the present name, and the typed one is that, or has no fault and looks
// like nobody else's.
pub spec fn may_rename(db: State, id: Str, shown: Str, name: Str) -> Bool {
  is_free = every (other_id, other) in db.names.entries() {
    other_id == id or not sameness.is_same_for_new_name(other, name)
  }

  db.names.row(id) is some(saved)
    and saved == shown
    and (name == saved or (naming.fault_in(name, :person) is none and is_free))
}

// `seen` is the name that the form showed. With an Edit, a save that had been refused for a clash
// would go on being refused until one of the two names was picked.
pub fn change_name(edit db: State, edit tx: Tx, id: Str, seen: Seen<Text>, name: UserName) {
  claim if name == seen.value { identical(db, old db) }

  // A new name looks like nobody else's.
  claim if succeeds and name != seen.value {
    every (other_id, other) in db.names.entries() {
      other_id == id or not sameness.is_same_for_new_name(other, name)
    }
  }

  saved = db.names.get(id) else fail calls.not_found("There's no such account.")
  seen.check_unchanged(
    saved,
    message: "That wasn't saved, since the name is now {isolated(saved)}.",
  )
  if name == saved { return }

  check_new_name(db, id, name)
  db.rename(edit tx, id, name)
}

// Lets the sign-in form explain why nobody can get into a server that was started with no admin.
export query has_accounts(_user: User?, db: State) -> Bool by anyone { db.names.size() > 0 }

// That's the only query that a visitor may call, and nothing in the register affects its answer.
pub proof fn visitors_learn_nothing(one: State, other: State) {
  require identical(one.names, other.names)
  claim has_accounts(none, one) == has_accounts(none, other)
}

export mutation sign_in(edit session: Session, email: Text, password: Password) by anyone {
  safe to repeat

  backend.sign_in(edit session, email, password, database)
}

export mutation change_password(
  edit session: Session,
  user: User,
  old_password: Password,
  new_password: Password,
) {
  backend.change_password(edit session, user, old_password, new_password, database, (_, _) => {})
}
