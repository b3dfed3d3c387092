// The words that claims use for who is who. They speak of all the saved rows, and use no index.
part amendment_lemmas
part dismissal_lemmas
part namesake_lemmas

import ../share/terms { Party, side_at }
import ./case { Case, FormerParty, Match, Mention, Opposing }
import ./likeness
import ./state { State }

// A party who has been removed is nobody, and has no details.
pub spec fn person_at(db: State, mention: Mention) -> Text? {
  case = try db.cases.row(mention.case_number)
  case.person(mention.place)
}

pub spec fn is_person(db: State, mention: Mention, person: Str) -> Bool {
  person_at(db, mention) is some(id) and id == person
}

// Whether this party is nobody else on file.
pub spec fn is_alone(db: State, mention: Mention) -> Bool {
  every other: Mention {
    other == mention or person_at(db, other) != person_at(db, mention)
  }
}

// ## Matches

// Rule 5 in NOTES.md, and its converse: no other match is between a person and themselves.
pub spec fn matches_agree(db: State) -> Bool {
  every id: Text {
    if db.matches.row(id) is some(saved) { agrees(db, saved) }
  }
}

pub spec fn agrees(db: State, saved: Match) -> Bool {
  saved.subject.case_number != saved.candidate.case_number
    and was_entered(db, saved.subject)
    and was_entered(db, saved.candidate)
    and match (person_at(db, saved.subject), person_at(db, saved.candidate)) {
      (some(subject), some(candidate)) =>
        saved.verdict is not :lapsed and (subject == candidate) == (saved.verdict is :same)
      else => saved.verdict is :different | :lapsed
    }
}

pub spec fn was_entered(db: State, mention: Mention) -> Bool {
  db.cases.row(mention.case_number) is some(case) and case.has_place(mention.place)
}

// Whether neither of its parties has been removed.
pub spec fn is_current(db: State, saved: Match) -> Bool {
  person_at(db, saved.subject) is not none and person_at(db, saved.candidate) is not none
}

pub spec fn is_of_two_people(db: State, saved: Match) -> Bool {
  is_current(db, saved) and person_at(db, saved.subject) != person_at(db, saved.candidate)
}

pub spec fn is_about(db: State, saved: Match, person: Str) -> Bool {
  is_person(db, saved.subject, person) or is_person(db, saved.candidate, person)
}

// Whether the match is between the two people whom these parties are, through any of their cases.
pub spec fn is_between(db: State, saved: Match, one: Mention, other: Mention) -> Bool {
  (subject, candidate) = (person_at(db, saved.subject), person_at(db, saved.candidate))
  (subject == person_at(db, one) and candidate == person_at(db, other))
    or (subject == person_at(db, other) and candidate == person_at(db, one))
}

// Whether a confirmed match names both of these parties.
pub spec fn are_confirmed(db: State, one: Mention, other: Mention) -> Bool {
  any id: Text {
    db.matches.row(id) is some(saved)
      and saved.verdict is :same
      and saved.names(one)
      and saved.names(other)
  }
}

pub spec fn is_confirmed(db: State, mention: Mention) -> Bool {
  are_confirmed(db, mention, mention)
}

// Whether a coordinator gave a dismissal, which still stands, about this match's two people.
pub spec fn are_judged_different(db: State, saved: Match) -> Bool {
  any id: Text {
    db.matches.row(id) is some(it)
      and it.is_given
      and it.verdict is :different
      and is_between(db, it, saved.subject, saved.candidate)
  }
}

pub spec fn is_unfounded_dismissal(db: State, id: Text) -> Bool {
  db.matches.row(id) is some(saved)
    and saved.verdict is :different
    and is_current(db, saved)
    and not are_judged_different(db, saved)
}

// Rule 6 in NOTES.md, for dismissals. One that an earlier release saved may be unfounded already.
pub spec fn keeps_dismissals_founded(was: State, db: State) -> Bool {
  every id: Text {
    if is_unfounded_dismissal(db, id) { is_unfounded_dismissal(was, id) }
  }
}

// ## Namesakes

pub spec fn party_at(db: State, mention: Mention) -> Party? {
  case = try db.cases.row(mention.case_number)
  case.party(mention.place)
}

pub spec fn resembles(db: State, party: Party, mention: Mention) -> Bool {
  party_at(db, mention) is some(other)
    and likeness.may_be_same(party, other) returns _
    and likeness.may_be_same(party, other)
}

// Parties of one case are never compared. That both orders agree is proved in
// likeness.stet.
pub spec fn are_namesakes(db: State, one: Mention, other: Mention) -> Bool {
  one.case_number != other.case_number
    and party_at(db, one) is some(first)
    and party_at(db, other) is some(second)
    and resembles(db, first, other)
    and resembles(db, second, one)
}

// Whether these parties are one person, or the two people have been put before a coordinator.
pub spec fn are_compared(db: State, one: Mention, other: Mention) -> Bool {
  person_at(db, one) is some(first)
    and person_at(db, other) is some(second)
    and (first == second or share_a_match(db, first, second))
}

pub spec fn share_a_match(db: State, first: Str, second: Str) -> Bool {
  any id: Text {
    db.matches.row(id) is some(saved) and links(db, saved, first, second)
  }
}

spec fn links(db: State, saved: Match, first: Str, second: Str) -> Bool {
  (is_person(db, saved.subject, first) and is_person(db, saved.candidate, second))
    or (is_person(db, saved.subject, second) and is_person(db, saved.candidate, first))
}

spec fn is_overlooked(db: State, one: Mention, other: Mention) -> Bool {
  are_namesakes(db, one, other) and not are_compared(db, one, other)
}

pub spec fn is_searched_for(db: State, mention: Mention) -> Bool {
  every other: Mention { not is_overlooked(db, mention, other) }
}

// A release that finds more names alike doesn't compare old calls again, so a pair may have been
// overlooked already. This says that no other pair is, and nor is one whose details have changed.
pub spec fn overlooks_nobody_new(was: State, db: State) -> Bool {
  every one: Mention {
    every other: Mention {
      if is_overlooked(db, one, other) {
        is_overlooked(was, one, other) and party_at(db, one) == party_at(was, one)
      }
    }
  }
}

// ## What a step leaves alone

// `State.rules` asks this of a whole change, so each of its steps claims it.
pub spec fn stays_valid(was: State, db: State) -> Bool {
  if was.is_valid() {
    db.is_valid() and overlooks_nobody_new(was, db) and keeps_dismissals_founded(was, db)
  }
}

// Whether every case is as it was, apart from which people are in it.
pub spec fn only_people_change(was: State, db: State) -> Bool {
  every number: Int {
    match (was.cases.row(number), db.cases.row(number)) {
      (some(old_case), some(case)) => differs_only_in_people(old_case, case)
      (old_case, case) => old_case is none and case is none
    }
  }
}

pub spec fn differs_only_in_people(was: Case, case: Case) -> Bool {
  case == Case { ..was, caller_id: case.caller_id, opposing: case.opposing }
    and case.opposing.size == was.opposing.size
    and keeps_removed(was, case)
    and every i in 0..was.opposing.size {
      case.opposing[i] == Opposing { ..was.opposing[i], person: case.opposing[i].person }
    }
}

// Whether every place is still there, and whoever was removed from one is as they were.
pub spec fn keeps_removed(was: Case, case: Case) -> Bool {
  was.opposing.size <= case.opposing.size and every i in 0..was.opposing.size {
    not was.opposing[i].is_removed or case.opposing[i] == was.opposing[i]
  }
}

// Whether the case is as it was, or has gone from its adviser back to the queue.
pub spec fn is_at_most_requeued(was: State, db: State, number: Int) -> Bool {
  db.cases.row(number) == was.cases.row(number)
    or (was.cases.row(number) is some(case)
      and case.stage is :open(_)
      and db.cases.row(number) == Case { ..case, stage: :waiting })
}

// Whether any two parties who are one person already were.
pub spec fn joins_nobody(was: State, db: State) -> Bool {
  every one: Mention {
    every other: Mention {
      if person_at(db, one) == person_at(db, other) { person_at(was, one) == person_at(was, other) }
    }
  }
}

// Whether each match is as it was, or has been put up for review.
pub spec fn decides_nothing(was: State, db: State) -> Bool {
  every id: Text {
    db.matches.row(id) == was.matches.row(id)
      or (db.matches.row(id) is some(saved)
        and saved == (was.matches.row(id) else saved).reopened())
  }
}

// Whether each match is as it was, or is a new one between two people that awaits review.
pub spec fn only_suggests(was: State, db: State) -> Bool {
  every id: Text {
    db.matches.row(id) == was.matches.row(id)
      or (was.matches.row(id) is none
        and db.matches.row(id) is some(saved)
        and saved == saved.reopened()
        and agrees(db, saved))
  }
}

pub spec fn keeps_history(was: State, db: State) -> Bool {
  every key: (Int, Text) {
    if was.history.row(key) is some(event) { db.history.row(key) == event }
  }
}

// Whether this party has the same details, and is still everyone that they were.
pub spec fn is_as_it_was(was: State, db: State, mention: Mention) -> Bool {
  party_at(db, mention) == party_at(was, mention) and every other: Mention {
    if person_at(was, other) == person_at(was, mention) {
      person_at(db, other) == person_at(db, mention)
    }
  }
}
