// What can stand between an adviser and a case. The mutations and `State.rules` both use these
// functions, so each has a claim that says what it means in terms of all the saved rows.
part conflict_lemmas

import ../share/terms { Side, caller_place }
import ./case { Case, Mention }
import ./identity
import ./on_file {
  is_about, is_at_most_requeued, is_person, joins_nobody, only_people_change, person_at,
}
import ./returning
import ./state { State }

pub type Obstacle = not_waiting | unreviewed_match | other_side | kept_for_another

// Returns why this adviser can't take the case, or none if they can.
pub fn obstacle(db: State, adviser: Str, case: Case) -> Obstacle? {
  if case.stage is not :waiting { return :not_waiting }
  if conflicting_case(db, adviser, case) is not none { return :other_side }
  if returning.kept_for(db, case) is some(usual) and usual != adviser { return :kept_for_another }

  // This comes last, or an adviser could add a name to their own case, and learn from a refusal
  // that it's in one that they mayn't see.
  if awaits_review(db, case) { return :unreviewed_match }
  none
}

// Returns the number of a case in which the adviser has heard this one's other side.
pub fn conflicting_case(db: State, adviser: Str, case: Case) -> Int? {
  claim (result is none) == is_clear(db, adviser, case)
  claim if result is some(number) { is_conflict(db, adviser, case, number) }

  from_opponent = calls_from(db, case.opponent_ids())
  against_caller = identity.cases_of(db, case.caller_id, :opponent)
  first_heard(db, adviser, from_opponent) else first_heard(db, adviser, against_caller)
}

// The numbers of the cases whose caller is one of these people.
pub fn calls_from(db: State, people: [Text]) -> List<Int> {
  claim every number: Int {
    result.has(number) == (db.cases.row(number) is some(case) and people.has(case.caller_id))
  }

  var numbers = List<Int>()
  for done, person in people {
    invariant every it: Int {
      numbers.has(it) == (db.cases.row(it) is some(case) and people[..done].has(case.caller_id))
    }

    numbers.extend(identity.cases_of(db, person, :caller))
  }

  numbers
}

fn first_heard(db: State, adviser: Str, numbers: [Int]) -> Int? {
  numbers.first_where(number => db.cases.get(number) is some(case) and case.was_heard_by(adviser))
}

pub spec fn is_clear(db: State, adviser: Str, case: Case) -> Bool {
  every number: Int { not is_conflict(db, adviser, case, number) }
}

spec fn is_conflict(db: State, adviser: Str, case: Case, number: Int) -> Bool {
  db.cases.row(number) is some(other)
    and (other.taken_by.has(adviser)
      or other.recorded_by == adviser
      or other.handled_by.has(adviser))
    and (case.is_against(other.caller_id) or other.is_against(case.caller_id))
}

// Rule 1 in NOTES.md, for open cases. A holder counts as having heard their case, so this bars them
// from holding its other side too.
pub spec fn holders_are_clear(db: State) -> Bool {
  every number: Int { lists_holder(db, number) and has_clear_holder(db, number) }
}

pub spec fn lists_holder(db: State, number: Int) -> Bool {
  if db.cases.row(number) is some(case) and case.stage is :open(adviser) {
    case.taken_by.has(adviser)
  }
}

pub spec fn has_clear_holder(db: State, number: Int) -> Bool {
  if db.cases.row(number) is some(case) and case.stage is :open(adviser) {
    is_clear(db, adviser, case)
  }
}

pub spec fn has_no_open_case(db: State, user_id: Str) -> Bool {
  every number: Int { db.cases.row(number)?.stage != :open(user_id) }
}

// The adviser of an open case, if they've turned out to have heard its other side.
pub fn conflicted_holder(db: State, number: Int) -> Text? {
  claim (result is none) == has_clear_holder(db, number)

  case = try db.cases.get(number)
  :open(adviser) = case.stage else return none
  if conflicting_case(db, adviser, case) is none { none } else { adviser }
}

// Whether any party has an unreviewed match, in this case or in another of theirs.
pub fn awaits_review(db: State, case: Case) -> Bool {
  claim result == is_in_doubt(db, case)

  case.places()
    .any(place => case.person(place) is some(person) and doubt_about(db, person) is not none)
}

pub spec fn is_in_doubt(db: State, case: Case) -> Bool {
  any id: Text {
    any place: Int {
      case.person(place) is some(person) and doubts(db, id, person)
    }
  }
}

// Returns the id of an unreviewed match that names this person.
fn doubt_about(db: State, person: Str) -> Text? {
  claim if result is some(id) {
    doubts(db, id, person)
  } else {
    every id: Text { not doubts(db, id, person) }
  }

  doubt_in(db, person, identity.cases_of(db, person, :caller))
    else doubt_in(db, person, identity.cases_of(db, person, :opponent))
}

fn doubt_in(db: State, person: Str, numbers: [Int]) -> Text? {
  claim if result is some(id) { doubts(db, id, person) }
  claim if result is none {
    every it: Mention {
      every id: Text {
        not (numbers.has(it.case_number)
          and is_person(db, it, person)
          and is_unreviewed_at(db, id, it))
      }
    }
  }

  for number in numbers {
    for mention in identity.mentions_in(db, number, person) {
      if unreviewed_match(db, mention) is some(id) { return id }
    }
  }

  none
}

fn unreviewed_match(db: State, mention: Mention) -> Text? {
  claim if result is some(id) {
    is_unreviewed_at(db, id, mention)
  } else {
    every id: Text { not is_unreviewed_at(db, id, mention) }
  }

  ids = db.matches.all_with_key(it => it.mention, mention.key()).keys()
  ids.first_where(id => db.matches.get(id)?.verdict == :unreviewed)
}

spec fn is_unreviewed_at(db: State, id: Str, mention: Mention) -> Bool {
  db.matches.row(id) is some(saved) and saved.verdict is :unreviewed and saved.names(mention)
}

spec fn doubts(db: State, id: Str, person: Str) -> Bool {
  db.matches.row(id) is some(saved) and saved.verdict is :unreviewed and is_about(db, saved, person)
}
