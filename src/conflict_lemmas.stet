// Why an adviser who had no conflict still has none after a new call, or a coordinator's verdict.
part of conflicts

pub proof fn strangers_add_no_conflict(was: State, db: State, added: Int) {
  require holders_are_clear(was)
  require every number: Int {
    number == added or db.cases.row(number) == was.cases.row(number)
  }

  require db.cases.row(added) is some(case) and case.stage is :waiting and every it: Mention {
    not is_person(was, it, case.caller_id) and not is_person(was, it, case.opponent_id)
  }

  claim holders_are_clear(db)

  prove every number: Int { has_clear_holder(db, number) } by {
    if number != added {
      prove person_at(was, caller_of(number)) != person_at(db, opponent_of(added))
      prove person_at(was, opponent_of(number)) != person_at(db, caller_of(added))
    }
  }
}

pub proof fn splitting_adds_no_conflict(was: State, db: State) {
  require only_people_change(was, db), joins_nobody(was, db), holders_are_clear(was)
  claim holders_are_clear(db)

  prove every number: Int {
    every other: Int {
      if are_opposed(db, number, other) { are_opposed(was, number, other) }
    }
  }
}

// When parties are joined to a person, any new conflict is in one of that person's cases.
pub proof fn joining_only_affects(person: Text, was: State, joined: State, db: State) {
  require holders_are_clear(was), only_people_change(was, joined)
  require every it: Mention {
    is_person(joined, it, person) or person_at(joined, it) == person_at(was, it)
  }

  require every number: Int { is_at_most_requeued(joined, db, number) }
  require every it: Mention {
    if is_person(db, it, person) { has_clear_holder(db, it.case_number) }
  }

  claim holders_are_clear(db)

  prove every number: Int { has_clear_holder(db, number) } by {
    if not is_person(db, caller_of(number), person)
        and not is_person(db, opponent_of(number), person) {
      prove every other: Int {
        if are_opposed(db, number, other) { are_opposed(was, number, other) }
      }
    }
  }
}

spec fn are_opposed(db: State, one: Int, other: Int) -> Bool {
  db.cases.row(one) is not none
    and db.cases.row(other) is not none
    and (person_at(db, caller_of(one)) == person_at(db, opponent_of(other))
      or person_at(db, caller_of(other)) == person_at(db, opponent_of(one)))
}

spec fn caller_of(case_number: Int) -> Mention { Mention { case_number, side: :caller } }
spec fn opponent_of(case_number: Int) -> Mention { Mention { case_number, side: :opponent } }
