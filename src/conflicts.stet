// What can stand between an adviser and a case. The mutations and `State.rules` both use these
// functions, so each has a claim that says what it means in terms of all the saved rows.
import ../share/terms { Side }
import ./case { Case, Mention }
import ./state { State }

pub type Obstacle = not_waiting | unreviewed_match | other_side

// Returns why this adviser can't take the case, or none if they can.
pub fn obstacle(db: State, adviser: Str, case: Case) -> Obstacle? {
  if case.stage is not :waiting { return :not_waiting }
  if awaits_review(db, case) { return :unreviewed_match }
  if conflicting_case(db, adviser, case) is not none { return :other_side }
  none
}

// Returns the number of a case in which the adviser has heard this one's other side.
pub fn conflicting_case(db: State, adviser: Str, case: Case) -> Int? {
  claim if result is some(number) {
    is_conflict(db, adviser, case, number)
  } else {
    every number: Int { not is_conflict(db, adviser, case, number) }
  }

  from_opponent = db.cases.all_with_key(it => it.caller, case.opponent_id).keys()
  against_caller = db.cases.all_with_key(it => it.opponent, case.caller_id).keys()
  first_heard(db, adviser, from_opponent) else first_heard(db, adviser, against_caller)
}

fn first_heard(db: State, adviser: Str, numbers: [Int]) -> Int? {
  numbers.first_where(number => db.cases.get(number) is some(case) and case.was_heard_by(adviser))
}

spec fn is_conflict(db: State, adviser: Str, case: Case, number: Int) -> Bool {
  db.cases.row(number) is some(other)
    and (other.taken_by.has(adviser) or other.recorded_by == adviser)
    and (other.caller_id == case.opponent_id or other.opponent_id == case.caller_id)
}

// Whether either party has an unreviewed match, in this case or in another of theirs.
pub fn awaits_review(db: State, case: Case) -> Bool {
  claim result == any id: Text {
    db.matches.row(id) is some(saved)
      and saved.verdict is :unreviewed
      and (is_party_to(db, saved.subject, case) or is_party_to(db, saved.candidate, case))
  }

  is_in_doubt(db, case.caller_id) or is_in_doubt(db, case.opponent_id)
}

fn is_in_doubt(db: State, person: Str) -> Bool {
  as_caller = db.cases.all_with_key(it => it.caller, person).keys()
  as_opponent = db.cases.all_with_key(it => it.opponent, person).keys()
  as_caller.any(number => has_unreviewed_match(db, number, :caller))
    or as_opponent.any(number => has_unreviewed_match(db, number, :opponent))
}

fn has_unreviewed_match(db: State, case_number: Int, side: Side) -> Bool {
  found = db.matches.all_with_key(it => it.mention, Mention { case_number, side }.key()).values()
  found.any(saved => saved.verdict is :unreviewed)
}

spec fn is_party_to(db: State, mention: Mention, case: Case) -> Bool {
  db.cases.row(mention.case_number) is some(other)
    and (other.person(mention.side) == case.caller_id
      or other.person(mention.side) == case.opponent_id)
}
