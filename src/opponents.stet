// Changes which opposing parties a case has. The others keep their places, and so their matches.
import calls
import server/backend { Tx, User }
import ../share/terms { Opponent, Party, max_opponents }
import ./access
import ./case { Match, Mention, Opposing }
import ./conflicts { has_no_open_case, holders_are_clear }
import ./history
import ./identity
import ./namesakes
import ./on_file {
  decides_nothing, is_alone, keeps_history, only_amends, party_at, person_at, stays_valid,
}
import ./roles { Role }
import ./state { State }

pub fn check_count(count: Int) {
  if count > max_opponents {
    fail calls.invalid("A case can have up to eight opposing parties.")
  }
}

pub fn add_each(edit db: State, edit tx: Tx, number: Int, rows: [Opponent]) {
  claim if succeeds {
    only_amends(old db, db, number, old tx.user_id, old tx.now) and decides_nothing(old db, db)
  }

  claim if succeeds and has_no_open_case(old db, old tx.user_id) { stays_valid(old db, db) }

  for row in rows {
    invariant only_amends(old db, db, number, old tx.user_id, old tx.now)
      and decides_nothing(old db, db)
    invariant if has_no_open_case(old db, old tx.user_id) {
      has_no_open_case(db, tx.user_id) and stays_valid(old db, db)
    }

    spec between = db
    add(edit db, edit tx, number, row.party)
    proof on_file.amendments_add_up(old db, between, db, number, tx.user_id, tx.now)
  }
}

pub fn add(edit db: State, edit tx: Tx, number: Int, party: Party) {
  claim if succeeds {
    only_amends(old db, db, number, old tx.user_id, old tx.now) and decides_nothing(old db, db)
  }

  claim if succeeds {
    (old db).cases.row(number) is some(was)
      and db.cases.row(number) is some(case)
      and case.caller == was.caller
      and case.topic == was.topic
      and case.opposing.size == was.opposing.size + 1
      and every i in 0..was.opposing.size { case.opposing[i] == was.opposing[i] }
  }

  claim if succeeds and can_safely_amend(old db, number, old tx.user_id) { stays_valid(old db, db) }

  var case = db.cases.get(number) else panic("no case is ever deleted")
  check_count(case.opponents().size + 1)

  // allow(slow-guard): Its test goes through one case's parties.
  case.opposing.push(Opposing { party, person: identity.new_person(db, edit tx) })
  case.absence = none
  case.add_handler(tx.user_id)
  added = Mention { case_number: number, place: case.opposing.size }
  db.cases.put(number, case)
  history.add(edit db, edit tx, number, :opponent_added(party))
  namesakes.suggest_for_each(edit db, edit tx, [added])
  prove every it: Mention {
    it == added
      or (person_at(db, it) == person_at(old db, it) and party_at(db, it) == party_at(old db, it))
  }

  prove person_at(old db, added) is none and is_alone(db, added)
  proof if holders_are_clear(old db) and can_safely_amend(old db, number, old tx.user_id) {
    conflicts.strangers_add_no_conflict(old db, db)
  }

  proof on_file.searching_again_is_enough(old db, db)
}

pub fn remove_each(user: User, edit db: State, edit tx: Tx, number: Int, rows: [Opponent]) {
  claim if succeeds { only_amends(old db, db, number, old tx.user_id, old tx.now) }
  claim if succeeds {
    user.role == Role.coordinator.rank() or decides_nothing(old db, db)
  }

  claim if succeeds and has_no_open_case(old db, old tx.user_id) { stays_valid(old db, db) }

  for row in rows {
    invariant only_amends(old db, db, number, old tx.user_id, old tx.now)
    invariant user.role == Role.coordinator.rank() or decides_nothing(old db, db)
    invariant if has_no_open_case(old db, old tx.user_id) {
      has_no_open_case(db, tx.user_id) and stays_valid(old db, db)
    }

    spec between = db
    remove(user, edit db, edit tx, number, row)
    proof on_file.amendments_add_up(old db, between, db, number, tx.user_id, tx.now)
  }
}

// For a party who was entered by mistake.
fn remove(user: User, edit db: State, edit tx: Tx, number: Int, opponent: Opponent) {
  spec removed = Mention { case_number: number, place: opponent.place }

  // Nobody else stops being who they were, and only the removed party's own matches are touched.
  claim if succeeds {
    every it: Mention {
      person_at(db, it) == if it == removed { none } else { person_at(old db, it) }
    }
  }

  claim if succeeds {
    every id: Text { has_lapsed(old db, db, id, removed) }
  }

  claim if succeeds and (old db).is_valid() { not on_file.is_confirmed(old db, removed) }
  claim if succeeds and user.role != Role.coordinator.rank() {
    every id: Text { (old db).matches.row(id)?.names(removed) != true }
  }

  claim if succeeds { only_amends(old db, db, number, old tx.user_id, old tx.now) }
  claim if succeeds {
    user.role == Role.coordinator.rank() or decides_nothing(old db, db)
  }

  claim if succeeds and can_safely_amend(old db, number, old tx.user_id) { stays_valid(old db, db) }

  mention = Mention { case_number: number, place: opponent.place }
  access.permit_removal(db, user, mention)
  if identity.mentions_of(db, identity.person_of(db, mention)).any(it => it != mention) {
    fail calls.invalid("A party with a confirmed match can't be removed until that's taken back.")
  }

  var case = identity.case_of(db, mention)
  case.opposing[opponent.place - 1].is_removed = true
  case.add_handler(tx.user_id)
  db.cases.put(number, case)
  history.add(edit db, edit tx, number, :opponent_removed(opponent.party))
  lapse_matches(edit db, edit tx, mention)
  prove every it: Mention {
    it == mention
      or (person_at(db, it) == person_at(old db, it) and party_at(db, it) == party_at(old db, it))
  }

  proof if holders_are_clear(old db) and can_safely_amend(old db, number, old tx.user_id) {
    conflicts.strangers_add_no_conflict(old db, db)
  }

  proof on_file.searching_again_is_enough(old db, db)
}

fn lapse_matches(edit db: State, edit tx: Tx, mention: Mention) {
  claim identical(db.cases, old db.cases)
  claim every id: Text { has_lapsed(old db, db, id, mention) }
  claim keeps_history(old db, db)

  rows = identity.matches_at(db, mention)
  for done, (id, saved) in rows {
    invariant identical(db.cases, old db.cases)
    invariant every it: Text {
      has_lapsed(old db, db, it, mention) or db.matches.row(it) == (old db).matches.row(it)
    }

    invariant every row in rows[..done] { has_lapsed(old db, db, row.0, mention) }

    if saved.verdict is not :unreviewed { continue }
    db.matches.put(id, Match { ..saved, verdict: :lapsed })
    history.add_for_match(edit db, edit tx, saved, other => :match_lapsed(other))
  }
}

// ## Words for the claims above

// Whether working on this case can't put someone in conflict over a case that they hold.
pub spec fn can_safely_amend(db: State, number: Int, user_id: Str) -> Bool {
  has_no_open_case(db, user_id) or db.cases.row(number)?.stage == :open(user_id)
}

spec fn has_lapsed(was: State, db: State, id: Str, mention: Mention) -> Bool {
  if was.matches.row(id) is some(saved) and saved.names(mention) and saved.verdict is :unreviewed {
    db.matches.row(id) == Match { ..saved, verdict: :lapsed }
  } else {
    db.matches.row(id) == was.matches.row(id)
  }
}
