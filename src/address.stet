// Changing one's own email address. The account keeps its id, and with it every case and conflict.
import calls
import server/backend { Password, Session, User }
import server/email_codes
import server/jobs { Queue }
import ./account_mail { AddressNotices }
import ./state { database }

// This succeeds whether or not the address has an account, so it can't be used to look for members.
export mutation send_code(edit session: Session, user: User, email: Text, password: Password) {
  account_mail.check_can_send()
  backend.confirm_password(session.request, user, password, database)
  email_codes.request(session.request, email, database)
}

export mutation change(
  edit session: Session,
  user: User,
  email: Text,
  password: Password,
  code: Text,
) {
  // This comes first, so that only an address's owner can learn that it has an account.
  if not email_codes.is_valid(email, code, database) {
    fail calls.invalid("That code is wrong or has expired.", field: "code")
  }

  backend.change_name(session, user, email, password, database, (draft, member, old_email) => {
    email_codes.confirm(edit draft.tx, user.owner(), code, database)
    if member.name != old_email { AddressNotices {}.add(edit draft.tx, user.id, old_email) }
  })
}
