// What each step of a correction leaves alone, and so what all of its steps do together.
part of on_file

// Whether this user has changed only this case's details, and who is who.
pub spec fn only_amends(was: State, db: State, number: Int, user_id: Str, now: Moment) -> Bool {
  keeps_history(was, db)
    and keeps_matches(was, db)
    and (every it: Int { is_at_most_amended(was, db, it, it == number, user_id) })
    and every place: Int {
      is_traced(was, db, Mention { case_number: number, place }, now)
    }
}

pub proof fn amendments_add_up(
  was: State,
  between: State,
  db: State,
  number: Int,
  user_id: Text,
  now: Moment,
) {
  require only_amends(was, between, number, user_id, now),
    only_amends(between, db, number, user_id, now)
  claim only_amends(was, db, number, user_id, now)

  prove every it: Int { is_at_most_amended(was, db, it, it == number, user_id) } by {
    prove is_at_most_amended(was, between, it, it == number, user_id)
    prove is_at_most_amended(between, db, it, it == number, user_id)
  }

  prove is_at_most_amended(was, between, number, true, user_id)
  prove is_at_most_amended(between, db, number, true, user_id)
  prove every place: Int {
    is_traced(was, db, Mention { case_number: number, place }, now)
  } by {
    prove is_traced(was, between, Mention { case_number: number, place }, now)
    prove is_traced(between, db, Mention { case_number: number, place }, now)
  }
}

spec fn keeps_matches(was: State, db: State) -> Bool {
  every id: Text {
    if was.matches.row(id) is some(saved) {
      db.matches.row(id) is some(it)
        and it.subject == saved.subject
        and it.candidate == saved.candidate
    }
  }
}

spec fn is_at_most_amended(was: State, db: State, number: Int, may_be: Bool, user_id: Str) -> Bool {
  match (was.cases.row(number), db.cases.row(number)) {
    (some(old_case), some(case)) =>
      differs_only_in_people(old_case, case) or (may_be and is_amended(old_case, case, user_id))
    (old_case, case) => old_case is none and case is none
  }
}

spec fn is_amended(was: Case, case: Case, user_id: Str) -> Bool {
  case.stage == was.stage
    and case.recorded_by == was.recorded_by
    and case.taken_by == was.taken_by
    and case.is_open_to_all == was.is_open_to_all
    and case.handled_by.has(user_id)
    and (every id in was.handled_by { case.handled_by.has(id) })
    and keeps_removed(was, case)
}

// Whether this party wasn't replaced, or else is in the history as they were.
pub spec fn is_traced(was: State, db: State, mention: Mention, now: Moment) -> Bool {
  if party_at(was, mention) is some(former)
      and party_at(db, mention) is some(party)
      and party != former {
    any id: Text {
      db.history.row((mention.case_number, id)) is some(event)
        and event.at == now
        and event.replaced.has(FormerParty { side: side_at(mention.place), party: former })
    }
  }
}
