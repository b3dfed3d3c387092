// What confirming or dismissing a match does to the people on file. reopening.stet undoes it.
import server/backend { Tx }
import ./advising
import ./case { Case, Match, Mention, Verdict }
import ./conflicts { has_no_open_case, holders_are_clear }
import ./history
import ./identity { mentions_of, person_of }
import ./on_file {
  is_between, is_of_two_people, keeps_dismissals_founded, keeps_history, matches_agree,
  overlooks_nobody_new, party_at,
}
import ./state { State }

// Joins the match's two people into one. Returns the cases that this takes from their advisers.
pub fn confirm(edit db: State, edit tx: Tx, saved: Match) -> List<Int> {
  claim if succeeds and is_of_two_people(old db, saved) and matches_agree(old db) {
    matches_agree(db)
  }

  claim if succeeds and holders_are_clear(old db) and has_no_open_case(old db, old tx.user_id) {
    holders_are_clear(db)
  }

  claim if succeeds { overlooks_nobody_new(old db, db) }
  claim if succeeds and is_of_two_people(old db, saved) { keeps_dismissals_founded(old db, db) }
  claim if succeeds { keeps_history(old db, db) }
  claim if succeeds {
    every it: Mention { party_at(db, it) == party_at(old db, it) }
  }

  claim if succeeds {
    every number: Int { keeps_case(old db, db, number) }
  }

  claim if succeeds { have_been_heard(db, saved, tx.user_id) }
  claim if succeeds { gives_no_other_verdict(old db, db, saved) }

  (kept, merged) = (person_of(db, saved.candidate), person_of(db, saved.subject))
  hear_both_calls(edit db, tx.user_id, saved)
  spec heard = db
  settle(edit db, saved, :same)
  history.add_for_match(edit db, edit tx, saved, other => :match_confirmed(other))
  identity.make_one_person(edit db, mentions_of(db, merged), kept)
  spec joined = db
  prove have_been_heard(heard, saved, tx.user_id) and have_been_heard(joined, saved, tx.user_id)
  withdrawn = advising.withdraw_conflicted(edit db, edit tx, kept)
  proof if holders_are_clear(heard) { conflicts.joining_only_affects(kept, heard, joined, db) }
  proof on_file.searching_again_is_enough(old db, db)
  proof if is_of_two_people(old db, saved) { on_file.joining_keeps_dismissals(old db, db, saved) }
  prove every number: Int { keeps_case(old db, db, number) } by {
    prove keeps_case(old db, heard, number) and keeps_case(old db, joined, number)
  }

  withdrawn
}

pub fn dismiss(edit db: State, edit tx: Tx, saved: Match) {
  claim if is_of_two_people(old db, saved) and matches_agree(old db) { matches_agree(db) }
  claim if holders_are_clear(old db) and has_no_open_case(old db, old tx.user_id) {
    holders_are_clear(db)
  }

  claim overlooks_nobody_new(old db, db)
  claim if is_of_two_people(old db, saved) and awaits_verdict(old db, saved) {
    keeps_dismissals_founded(old db, db)
  }

  claim have_been_heard(db, saved, tx.user_id)
  claim gives_no_other_verdict(old db, db, saved)

  hear_both_calls(edit db, tx.user_id, saved)
  settle(edit db, saved, :different)
  history.add_for_match(edit db, edit tx, saved, other => :match_dismissed(other))
  proof on_file.searching_again_is_enough(old db, db)
}

// A review shows both callers' questions, and whoever decides it may become an adviser later.
fn hear_both_calls(edit db: State, user_id: Str, saved: Match) {
  _ = db.cases.update(saved.subject.case_number, case => case.add_handler(user_id))
  _ = db.cases.update(saved.candidate.case_number, case => case.add_handler(user_id))
}

// A verdict is about two people, so it goes on every match between them.
fn settle(edit db: State, decided: Match, verdict: Verdict) {
  claim identical(db.cases, old db.cases)
  claim every id: Text {
    db.matches.row(id) == (old db).matches.row(id)
      or ((old db).matches.row(id) is some(saved)
        and db.matches.row(id) == settled(saved, decided, verdict))
  }

  claim if is_of_two_people(old db, decided) {
    every id: Text {
      db.matches.row(id)
        == if (old db).matches.row(id) is some(saved)
            and is_between(old db, saved, decided.subject, decided.candidate) {
              some(settled(saved, decided, verdict))
            } else {
              (old db).matches.row(id)
            }
    }
  }

  for id, saved in identity.matches_like(db, decided) {
    db.matches.put(id, settled(saved, decided, verdict))
  }
}

fn settled(saved: Match, decided: Match, verdict: Verdict) -> Match {
  if saved.verdict == verdict { return saved }
  Match { ..saved, verdict, is_given: saved == decided }
}

// ## Words for the claims above

// Whether at most its people have changed, or it has been heard, or has gone back to the queue.
pub spec fn keeps_case(was: State, db: State, number: Int) -> Bool {
  match (was.cases.row(number), db.cases.row(number)) {
    (some(old_case), some(case)) => on_file.differs_only_in_people(
      Case { ..old_case, stage: case.stage, handled_by: case.handled_by },
      case,
    )
      and (case.stage == old_case.stage or (old_case.stage is :open(_) and case.stage is :waiting))
      and every id in old_case.handled_by { case.handled_by.has(id) }
    (old_case, case) => old_case is none and case is none
  }
}

pub spec fn have_been_heard(db: State, saved: Match, user_id: Str) -> Bool {
  every number in [saved.subject.case_number, saved.candidate.case_number] {
    if db.cases.row(number) is some(case) { case.handled_by.has(user_id) }
  }
}

// Whether no match but the one that was shown has come to count as given.
pub spec fn gives_no_other_verdict(was: State, db: State, shown: Match) -> Bool {
  every id: Text {
    if db.matches.row(id) is some(saved) and saved.is_given {
      was.matches.row(id) == saved or was.matches.row(id) == shown
    }
  }
}

pub spec fn awaits_verdict(db: State, saved: Match) -> Bool {
  saved.verdict is :unreviewed and any id: Text { db.matches.row(id) == saved }
}
