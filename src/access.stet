// Who may see and do what. Queries and mutations get their rows from these functions, and don't
// test the user themselves.
import calls
import server/backend { User }
import server/private_rows
import ./case { Case, Inquiry, Match }
import ./roles { Role }
import ./state { State }

pub type Duty = answer_calls | coordinate | advise

table has_duty(role: Role, duty: Duty) -> Bool {
  :intake or :coordinator | :answer_calls => true
  :coordinator            | :coordinate   => true
  :adviser                | :advise       => true
  _                       | _             => false
}

// Whoever answers calls reads both sides of a dispute, so they must never advise.
claim every role: Role {
  not (has_duty(role, :answer_calls) and has_duty(role, :advise))
}

pub fn may(user: User, duty: Duty) -> Bool { has_duty(roles.with_rank(user.role), duty) }

pub fn permit(user: User, duty: Duty) {
  if may(user, duty) { return }
  match duty {
    :answer_calls => fail calls.forbidden("That's only for intake workers and coordinators.")
    :coordinate => fail calls.forbidden("That's only for coordinators.")
    :advise => fail calls.forbidden("That's only for advisers.")
  }
}

pub fn desk_case(db: State, user: User, number: Int) -> Case {
  permit(user, :answer_calls)
  db.cases.get(number) else fail calls.not_found("That case doesn't exist, or isn't open to you.")
}

pub fn match_to_decide(db: State, user: User, id: Str) -> Match {
  permit(user, :coordinate)
  db.matches.get(id) else fail calls.not_found()
}

pub fn inquiry(db: State, user: User, number: Int) -> Inquiry? {
  claim if result is not none { user.role != Role.adviser.rank() }

  if not may(user, :answer_calls) { return none }
  stored = try db.inquiries.get(number)
  stored.read(private_rows.read_as(stored.owner))
}
