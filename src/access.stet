// Who may see and do what. Queries and mutations get their rows from these functions, and don't
// test the user themselves.
import calls
import server/backend { User }
import ./roles { Role }

pub type Duty = answer_calls | coordinate | advise

table has_duty(role: Role, duty: Duty) -> Bool {
  :intake or :coordinator | :answer_calls => true
  :coordinator            | :coordinate   => true
  :adviser                | :advise       => true
  _                       | _             => false
}

// Whoever answers calls reads both sides of a dispute, so they must never advise.
claim every role: Role {
  not (has_duty(role, :answer_calls) and has_duty(role, :advise))
}

pub fn may(user: User, duty: Duty) -> Bool { has_duty(roles.with_rank(user.role), duty) }

pub fn permit(user: User, duty: Duty) {
  if may(user, duty) { return }
  match duty {
    :answer_calls => fail calls.forbidden("That's only for intake workers and coordinators.")
    :coordinate => fail calls.forbidden("That's only for coordinators.")
    :advise => fail calls.forbidden("That's only for advisers.")
  }
}
