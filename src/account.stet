// Joining, signing in, and a user's own account.
import calls { Edit }
import server/backend { Password, Session, User }
import ../share/inputs { Name }
import ../share/joining { anyone_may_join }
import ./access
import ./account_mail
import ./state { database, State }

pub data Me { id: Text, name: Text, may_observe: Bool, is_instructor: Bool, has_recorded: Bool }

export query me(user: User, db: State) -> Me {
  claim succeeds and result.has_recorded == any id: Text { db.has_entry_by(id, user.id) }

  spec theirs = db.entries.rows_with(it => it.observer, user.id)
  prove if theirs.size() > 0 {
    theirs.has(theirs.keys()[0]) and db.has_entry_by(theirs.keys()[0], user.id)
  }

  Me {
    id: user.id,
    name: db.name_of(user.id),
    may_observe: access.may_observe(user),
    is_instructor: access.is_instructor(user),
    has_recorded: db.has_recorded(user.id),
  }
}

export query own_name(user: User, db: State) -> Name {
  db.names.get(user.id) else panic("every account is saved with a name")
}

export mutation rename(user: User, edit db: State, change: Edit<Name>) -> Name {
  claim db.differs_only_in_names(old db)

  name = change.over(own_name(user, db))
  db.names.put(user.id, name)
  name
}

// The page calls this twice: the first call mails a code, and the second brings it. Without that, a
// stranger could take someone's address, and be given their records by an instructor who goes by
// it. The function that's passed last runs in the transaction that adds the user. It can refuse
// them or save rows.
export mutation join(
  edit session: Session,
  name: Name,
  email: Text,
  password: Password,
  code: Text?,
) by anyone {
  safe to repeat

  if not anyone_may_join { fail calls.forbidden("You need an invitation to join.") }
  account_mail.check_can_send()
  backend.sign_up_with_code(edit session, email, password, code, database, (draft, user) => {
    draft.state.names.insert(user.id, name)
  })
}

export mutation sign_in(edit session: Session, email: Text, password: Password) by anyone {
  safe to repeat

  backend.sign_in(edit session, email, password, database)
}

export mutation change_password(
  edit session: Session,
  user: User,
  old_password: Password,
  new_password: Password,
) {
  backend.change_password(edit session, user, old_password, new_password, database, (_, _) => {})
}
