// Joining, signing in, and a user's own account.
import server/backend { Password, Session, User }
import ../share/name_text
import ./account_mail
import ./state { database, State, UserName }

// This is stricter than the saved `UserName`, which has to fit the accounts that exist.
pub type NewName = Text
  where not name_text.visible_part(it).is_empty(),
    "Enter a name that's more than spaces and invisible characters.",
    not name_text.has_control_or_direction(it),
    "A name can't have a line break, or another control or text-direction character.",
    it.char_count() <= 24, "Enter a name of up to 24 characters."

pub fn name_of(db: State, user_id: Str) -> Text { db.names.get(user_id) else "" }

export query my_name(user: User, db: State) -> Text { name_of(db, user.id) }

// The page calls this twice: the first call mails a code, and the second brings it. Without that, a
// stranger could take someone's address. The function that's passed last runs in the transaction
// that adds the user.
export mutation join(
  edit session: Session,
  name: NewName,
  email: Text,
  password: Password,
  code: Text?,
) by anyone {
  safe to repeat

  account_mail.check_can_send()
  backend.sign_up_with_code(edit session, email, password, code, database, (draft, user) => {
    draft.state.names.insert(user.id, UserName(name))
  })
}

export mutation sign_in(edit session: Session, email: Text, password: Password) by anyone {
  safe to repeat

  backend.sign_in(edit session, email, password, database)
}

export mutation change_password(
  edit session: Session,
  user: User,
  old_password: Password,
  new_password: Password,
) {
  backend.change_password(edit session, user, old_password, new_password, database, (_, _) => {})
}
