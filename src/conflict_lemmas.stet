// Why an adviser who had no conflict still has none after a new call, or a coordinator's verdict.
part of conflicts

pub proof fn strangers_add_no_conflict(was: State, db: State, added: Int) {
  require holders_are_clear(was)
  require every number: Int {
    number == added or db.cases.row(number) == was.cases.row(number)
  }

  require db.cases.row(added) is some(case) and case.stage is :waiting and every it: Mention {
    person_at(was, it) is not some(person)
      or (person != case.caller_id and not case.is_against(person))
  }

  claim holders_are_clear(db)
}

pub proof fn splitting_adds_no_conflict(was: State, db: State) {
  require only_people_change(was, db), joins_nobody(was, db), holders_are_clear(was)
  claim holders_are_clear(db)

  prove every number: Int {
    every other: Int {
      if are_opposed(db, number, other) { are_opposed(was, number, other) }
    }
  }
}

// When parties are joined to a person, any new conflict is in one of that person's cases.
pub proof fn joining_only_affects(person: Text, was: State, joined: State, db: State) {
  require holders_are_clear(was), only_people_change(was, joined)
  require every it: Mention {
    is_person(joined, it, person) or person_at(joined, it) == person_at(was, it)
  }

  require every number: Int { is_at_most_requeued(joined, db, number) }
  require every it: Mention {
    if is_person(db, it, person) { has_clear_holder(db, it.case_number) }
  }

  claim holders_are_clear(db)

  prove every number: Int { has_clear_holder(db, number) } by {
    if every place: Int {
      not is_person(db, Mention { case_number: number, place }, person)
    } {
      prove every other: Int {
        if are_opposed(db, number, other) { are_opposed(was, number, other) }
      }
    }
  }
}

spec fn are_opposed(db: State, one: Int, other: Int) -> Bool {
  db.cases.row(one) is some(first)
    and db.cases.row(other) is some(second)
    and (first.is_against(second.caller_id) or second.is_against(first.caller_id))
}
