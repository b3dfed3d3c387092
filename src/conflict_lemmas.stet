// Why an adviser who had no conflict still has none after a new call, a correction or a verdict.
part of conflicts

// This suits any change in which the parties who are new to a case are nobody else on file.
pub proof fn strangers_add_no_conflict(was: State, db: State) {
  require holders_are_clear(was)
  require every number: Int { has_no_new_adviser(was, db, number) }
  require every one: Mention {
    every other: Mention {
      if one.case_number != other.case_number and are_one(db, one, other) {
        are_one(was, one, other)
      }
    }
  }

  claim holders_are_clear(db)

  prove every number: Int { has_clear_holder(db, number) } by {
    prove every other: Int {
      if are_opposed(db, number, other) { are_opposed(was, number, other) }
    } by {
      if other != number {
        named_before(was, db, number, other)
        named_before(was, db, other, number)
      }
    }

    stays_clear(was, db, number)
  }
}

pub proof fn splitting_adds_no_conflict(was: State, db: State) {
  require only_people_change(was, db), joins_nobody(was, db), holders_are_clear(was)
  claim holders_are_clear(db)

  strangers_add_no_conflict(was, db)
}

// When parties are joined to a person, any new conflict is in one of that person's cases.
pub proof fn joining_only_affects(person: Text, was: State, joined: State, db: State) {
  require holders_are_clear(was), only_people_change(was, joined)
  require every it: Mention {
    is_person(joined, it, person) or person_at(joined, it) == person_at(was, it)
  }

  require every number: Int { is_at_most_requeued(joined, db, number) }
  require every it: Mention {
    if is_person(db, it, person) { has_clear_holder(db, it.case_number) }
  }

  claim holders_are_clear(db)

  prove every it: Mention { person_at(db, it) == person_at(joined, it) }
  prove every number: Int { has_no_new_adviser(was, db, number) }
  prove every number: Int { has_clear_holder(db, number) } by {
    if every place: Int {
      not is_person(db, Mention { case_number: number, place }, person)
    } {
      prove not is_person(db, caller_of(number), person)
      prove every other: Int {
        if are_opposed(db, number, other) { are_opposed(was, number, other) }
      } by {
        named_before(was, db, number, other)
        named_before(was, db, other, number)
      }

      stays_clear(was, db, number)
    }
  }
}

// This suits a case that's taken from the queue, and one that's passed on.
pub proof fn a_new_holder_raises_no_doubt(was: State, db: State, old_case: Case, case: Case) {
  require identical(db.matches, was.matches)
  require every it: Mention { person_at(db, it) == person_at(was, it) }
  require every place: Int { case.person(place) == old_case.person(place) }
  require not is_in_doubt(was, old_case)
  claim not is_in_doubt(db, case)
}

proof fn stays_clear(was: State, db: State, number: Int) {
  require has_clear_holder(was, number)
  require every it: Int { has_no_new_adviser(was, db, it) }
  require every other: Int {
    if are_opposed(db, number, other) { are_opposed(was, number, other) }
  }

  claim has_clear_holder(db, number)
}

proof fn named_before(was: State, db: State, one: Int, other: Int) {
  require every place: Int {
    if are_one(db, Mention { case_number: one, place }, caller_of(other)) {
      are_one(was, Mention { case_number: one, place }, caller_of(other))
    }
  }

  claim if names_caller(db, one, other) { names_caller(was, one, other) }

  if db.cases.row(one) is some(first) and db.cases.row(other) is some(second) {
    prove every place in 1..=first.opposing.size {
      if first.person(place) == second.caller_id { names_caller(was, one, other) }
    } by {
      prove are_one(was, Mention { case_number: one, place }, caller_of(other))
    }
  }
}

// Whether the case has no new holder, and nobody who holds a case has only now heard it.
pub spec fn has_no_new_adviser(was: State, db: State, number: Int) -> Bool {
  match (was.cases.row(number), db.cases.row(number)) {
    (some(old_case), some(case)) => (case.stage == old_case.stage or case.stage is :waiting)
      and case.taken_by == old_case.taken_by
      and case.recorded_by == old_case.recorded_by
      and every id in case.handled_by { old_case.was_heard_by(id) or has_no_open_case(was, id) }
    (none, some(case)) => case.stage is :waiting
    else => true
  }
}

spec fn are_opposed(db: State, one: Int, other: Int) -> Bool {
  names_caller(db, one, other) or names_caller(db, other, one)
}

// Whether the first case is against the second's caller.
spec fn names_caller(db: State, one: Int, other: Int) -> Bool {
  db.cases.row(one) is some(first)
    and db.cases.row(other) is some(second)
    and first.is_against(second.caller_id)
}

spec fn are_one(db: State, one: Mention, other: Mention) -> Bool {
  person_at(db, one) is not none and person_at(db, one) == person_at(db, other)
}

spec fn caller_of(case_number: Int) -> Mention { Mention { case_number, place: caller_place } }
