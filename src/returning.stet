// A returning caller goes to the adviser who already knows them.
import calls { Seen }
import server/backend { Tx, User }
import ../share/terms { caller_place }
import ./access
import ./case { Case, Mention }
import ./cases { Summary }
import ./conflicts
import ./history
import ./identity
import ./on_file
import ./state { State }

// The adviser of the caller's latest case, leaving out any who couldn't take this one.
pub fn kept_for(db: State, case: Case) -> Text? {
  // A caller isn't sent to a stranger while an adviser who knows them could help.
  claim (result is none)
    == (case.is_open_to_all or every number: Int { not can_continue(db, number, case) })
  claim if result is some(adviser) {
    any number: Int {
      can_continue(db, number, case) and db.cases.row(number)?.holder() == adviser
    }
  }

  // Nor are they left waiting for someone who can't take their case.
  claim if result is some(adviser) {
    db.advisers.has(adviser) and conflicts.is_clear(db, adviser, case)
  }

  if case.is_open_to_all { return none }
  their_calls = identity.cases_of(db, case.caller_id, :caller)
  for number in reverse their_calls {
    if free_holder(db, number, case) is some(adviser) { return adviser }
  }

  none
}

fn free_holder(db: State, number: Int, case: Case) -> Text? {
  claim (result is not none) == has_free_holder(db, number, case)
  claim if result is not none { result == db.cases.row(number)?.holder() }

  adviser = try db.cases.get(number)?.holder()
  if not db.advisers.has(adviser) or case.taken_by.has(adviser) { return none }
  if conflicts.conflicting_case(db, adviser, case) is none { adviser } else { none }
}

spec fn can_continue(db: State, number: Int, case: Case) -> Bool {
  on_file.is_person(db, Mention { case_number: number, place: caller_place }, case.caller_id)
    and has_free_holder(db, number, case)
}

spec fn has_free_holder(db: State, number: Int, case: Case) -> Bool {
  db.cases.row(number)?.holder() is some(adviser)
    and db.advisers.has(adviser)
    and not case.taken_by.has(adviser)
    and conflicts.is_clear(db, adviser, case)
}

// For when the caller's adviser is away, or the caller asks for someone else.
export mutation open_to_all(user: User, edit db: State, edit tx: Tx, seen: Seen<Summary>) {
  access.permit(user, :coordinate)
  number = seen.value.number
  var case = access.desk_case(db, user, number)
  summary = cases.summarize(db, number, case)
  if summary.status is not :kept { fail calls.invalid("That case isn't being kept for anyone.") }
  seen.check_unchanged(summary)
  case.is_open_to_all = true
  db.cases.put(number, case)
  history.add(edit db, edit tx, number, :opened_to_all)
}

// The same caller's other cases, newest first. An adviser gets only those that they hold.
export query other_calls(user: User, db: State, number: Int) -> List<Summary> {
  caller = access.visible_case(db, user, number).caller_id
  identity.cases_of(db, caller, :caller).reversed().filter_map(other_number => {
    other = try db.cases.get(other_number)
    if other_number == number or not access.may_list(user, other) { return none }
    cases.summarize(db, other_number, other)
  })
}
