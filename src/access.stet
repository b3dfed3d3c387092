// Who may see and do what. Queries and mutations get their rows from these functions, and don't
// test the user themselves.
import calls
import server/backend { User }
import server/private_rows
import ./case { Case, Inquiry, Match, Mention, Note }
import ./cases
import ./conflicts
import ./identity
import ./returning
import ./roles { Role }
import ./state { State }

pub type Duty = answer_calls | coordinate | advise

table has_duty(role: Role, duty: Duty) -> Bool {
  :intake or :coordinator | :answer_calls => true
  :coordinator            | :coordinate   => true
  :adviser                | :advise       => true
  _                       | _             => false
}

// Whoever answers calls reads both sides of a dispute, so they must never advise.
claim every role: Role {
  not (has_duty(role, :answer_calls) and has_duty(role, :advise))
}

pub fn may(user: User, duty: Duty) -> Bool { has_duty(roles.with_rank(user.role), duty) }

pub fn permit(user: User, duty: Duty) {
  if may(user, duty) { return }
  match duty {
    :answer_calls => fail calls.forbidden("That's only for intake workers and coordinators.")
    :coordinate => fail calls.forbidden("That's only for coordinators.")
    :advise => fail calls.forbidden("That's only for advisers.")
  }
}

// An adviser mustn't even learn that their client's opponent has called, so they see only the cases
// that they hold or may take.
pub fn may_see(db: State, user: User, case: Case) -> Bool {
  may_list(user, case) or may_take(db, user, case)
}

pub fn may_list(user: User, case: Case) -> Bool { may(user, :answer_calls) or holds(user, case) }

pub fn holds(user: User, case: Case) -> Bool { may(user, :advise) and case.holder() == user.id }

// Once an adviser has heard a case, its names are what keeps them from the other side.
fn may_correct(db: State, user: User, case: Case) -> Bool {
  is_heard = not case.taken_by.is_empty()
    or db.advisers.has(case.recorded_by)
    or case.handled_by.any(id => db.advisers.has(id))
  may(user, if is_heard { :coordinate } else { :answer_calls })
}

pub fn may_take(db: State, user: User, case: Case) -> Bool {
  may(user, :advise) and conflicts.obstacle(db, user.id, case) is none
}

pub type CaseAction = cancel | correct | open_to_all | take_case | advise

// What the page should offer this user on a case.
pub fn actions(db: State, user: User, case: Case) -> List<CaseAction> {
  CaseAction.all.filter(action => match action {
    :cancel => may(user, :answer_calls) and case.stage is :waiting
    :correct => may_correct(db, user, case)
    :open_to_all => may(user, :coordinate) and cases.status_of(db, case) is :kept
    :take_case => may_take(db, user, case)
    :advise => holds(user, case) and case.stage is :open(_)
  })
}

pub fn visible_case(db: State, user: User, number: Int) -> Case {
  if db.cases.get(number) is some(case) and may_see(db, user, case) { return case }
  fail no_such_case()
}

fn no_such_case() -> calls.CallError {
  calls.not_found("That case doesn't exist, or isn't open to you.")
}

pub fn desk_case(db: State, user: User, number: Int) -> Case {
  permit(user, :answer_calls)
  db.cases.get(number) else fail no_such_case()
}

pub fn case_to_correct(db: State, user: User, number: Int) -> Case {
  case = desk_case(db, user, number)
  check_still_at_desk(db, user)
  if may_correct(db, user, case) { return case }
  fail calls.forbidden("An adviser has heard this case, so only a coordinator can correct it.")
}

// Removing a party ends their matches, so it's as good as a verdict.
pub fn permit_removal(db: State, user: User, mention: Mention) {
  if may(user, :coordinate) or identity.matches_at(db, mention).is_empty() { return }
  fail calls.forbidden("Only a coordinator can remove a party who has a match.")
}

// `user` has the role that they had when the request arrived. If they've been made an adviser
// since, they could hear a call whose other side they've just taken.
fn check_still_at_desk(db: State, user: User) {
  claim if succeeds { conflicts.has_no_open_case(db, user.id) }

  if db.advisers.has(user.id) {
    fail calls.forbidden("That's only for intake workers and coordinators.")
  }

  if not db.cases.all_with_key(it => it.open, user.id).keys().is_empty() {
    panic("an adviser who leaves keeps no open case")
  }
}

pub fn case_to_take(db: State, user: User, number: Int) -> Case {
  // The rules would all hold if every adviser were refused, so this says exactly when one isn't.
  claim succeeds
    == (user.role == Role.adviser.rank()
      and db.advisers.has(user.id)
      and db.cases.row(number) is some(wanted)
      and wanted.stage is :waiting
      and not conflicts.awaits_review(db, wanted)
      and conflicts.is_clear(db, user.id, wanted)
      and (returning.kept_for(db, wanted) else user.id) == user.id)

  permit(user, :advise)

  // `user` has the role that they had when the request arrived. A change to a lower rank refuses a
  // request that's under way, but one to coordinator doesn't, and would leave them holding the
  // case.
  if not db.advisers.has(user.id) { fail calls.forbidden("That's only for advisers.") }
  case = db.cases.get(number) else fail no_such_case()
  obstacle = conflicts.obstacle(db, user.id, case) else return case
  match obstacle {
    :not_waiting => fail calls.invalid("That case has already been taken, or was canceled.")
    :unreviewed_match =>
      fail calls.invalid("That case is on hold until a coordinator has reviewed a possible match.")
    // These share their words, so that trying a case doesn't reveal a conflict.
    :other_side | :kept_for_another =>
      fail calls.forbidden("That case has to go to another adviser.")
  }
}

pub fn held_case(db: State, user: User, number: Int) -> Case {
  if db.cases.get(number) is some(case) and holds(user, case) { return case }
  fail calls.forbidden("That's only for the adviser who holds the case.")
}

pub fn open_case(db: State, user: User, number: Int) -> Case {
  case = held_case(db, user, number)
  if case.stage is not :open(_) { fail calls.invalid("That case has been closed.") }
  case
}

pub fn case_to_pass(db: State, user: User, number: Int, colleague_id: Str) -> Case {
  claim succeeds
    == (user.role == Role.adviser.rank()
      and colleague_id != user.id
      and db.advisers.has(colleague_id)
      and db.cases.row(number) is some(held)
      and held.stage == :open(user.id)
      and not conflicts.is_in_doubt(db, held)
      and conflicts.is_clear(db, colleague_id, held))

  if db.cases.get(number) is some(case)
      and holds(user, case)
      and case.stage is :open(_)
      and colleague_id != user.id
      and db.advisers.has(colleague_id)
      and conflicts.conflicting_case(db, colleague_id, case) is none
      and not conflicts.awaits_review(db, case) {
    return case
  }

  // A reason could tell the holder that there's a match, or whom their client's opponent has seen.
  fail calls.forbidden("Passing the case on didn't go through.")
}

pub fn match_to_decide(db: State, user: User, id: Str) -> Match {
  permit(user, :coordinate)
  check_still_at_desk(db, user)
  saved = db.matches.get(id) else fail calls.not_found()
  if identity.has_removed_party(db, saved) {
    fail calls.invalid("One of that match's parties has been removed.")
  }

  saved
}

pub fn inquiry(db: State, user: User, number: Int) -> Inquiry? {
  claim if result is not none and user.role == Role.adviser.rank() {
    db.cases.row(number)?.stage is some(:open(adviser) | :closed(adviser, _)) and adviser == user.id
  }

  // The desk and the holder aren't kept from it.
  claim if db.inquiries.has(number)
      and db.cases.row(number) is some(case)
      and (user.role != Role.adviser.rank() or case.holder() == user.id) {
    result is not none
  }

  if not may_list(user, try db.cases.get(number)) { return none }
  stored = try db.inquiries.get(number)
  stored.read(private_rows.read_as(stored.owner))
}

pub fn note(db: State, user: User, key: (Int, Text)) -> Note? {
  claim (result is not none)
    == (user.role == Role.adviser.rank()
      and db.notes.row(key)?.owner == user.id
      and db.cases.row(key.0)?.stage is some(:open(adviser) | :closed(adviser, _))
      and adviser == user.id)

  if not holds(user, try db.cases.get(key.0)) { return none }
  stored = try db.notes.get(key)
  stored.read(private_rows.read_as(user.id))
}
