// Who may see and do what. Queries and mutations get their rows from these functions, and don't
// test the user themselves.
import calls
import server/backend { User }
import server/private_rows
import ./case { Case, Inquiry, Match }
import ./conflicts
import ./roles { Role }
import ./state { State }

pub type Duty = answer_calls | coordinate | advise

table has_duty(role: Role, duty: Duty) -> Bool {
  :intake or :coordinator | :answer_calls => true
  :coordinator            | :coordinate   => true
  :adviser                | :advise       => true
  _                       | _             => false
}

// Whoever answers calls reads both sides of a dispute, so they must never advise.
claim every role: Role {
  not (has_duty(role, :answer_calls) and has_duty(role, :advise))
}

pub fn may(user: User, duty: Duty) -> Bool { has_duty(roles.with_rank(user.role), duty) }

pub fn permit(user: User, duty: Duty) {
  if may(user, duty) { return }
  match duty {
    :answer_calls => fail calls.forbidden("That's only for intake workers and coordinators.")
    :coordinate => fail calls.forbidden("That's only for coordinators.")
    :advise => fail calls.forbidden("That's only for advisers.")
  }
}

// An adviser mustn't even learn that their client's opponent has called, so they see only the cases
// that they hold or may take.
pub fn may_see(db: State, user: User, case: Case) -> Bool {
  may(user, :answer_calls) or holds(user, case) or may_take(db, user, case)
}

pub fn holds(user: User, case: Case) -> Bool { may(user, :advise) and case.holder() == user.id }

pub fn may_take(db: State, user: User, case: Case) -> Bool {
  may(user, :advise) and conflicts.obstacle(db, user.id, case) is none
}

pub fn visible_case(db: State, user: User, number: Int) -> Case {
  if db.cases.get(number) is some(case) and may_see(db, user, case) { return case }
  fail no_such_case()
}

fn no_such_case() -> calls.CallError {
  calls.not_found("That case doesn't exist, or isn't open to you.")
}

pub fn desk_case(db: State, user: User, number: Int) -> Case {
  permit(user, :answer_calls)
  db.cases.get(number) else fail no_such_case()
}

pub fn case_to_take(db: State, user: User, number: Int) -> Case {
  permit(user, :advise)
  case = db.cases.get(number) else fail no_such_case()
  obstacle = conflicts.obstacle(db, user.id, case) else return case
  match obstacle {
    :not_waiting => fail calls.invalid("That case has already been taken, or was canceled.")
    :unreviewed_match =>
      fail calls.invalid("That case is on hold until a coordinator has reviewed a possible match.")
    :other_side => fail calls.forbidden("That case has to go to another adviser.")
  }
}

pub fn match_to_decide(db: State, user: User, id: Str) -> Match {
  permit(user, :coordinate)
  db.matches.get(id) else fail calls.not_found()
}

pub fn inquiry(db: State, user: User, number: Int) -> Inquiry? {
  claim if result is not none and user.role == Role.adviser.rank() {
    db.cases.row(number) is some(case) and case.holder() == user.id
  }

  if not (may(user, :answer_calls) or holds(user, try db.cases.get(number))) { return none }
  stored = try db.inquiries.get(number)
  stored.read(private_rows.read_as(stored.owner))
}
