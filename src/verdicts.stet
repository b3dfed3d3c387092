// What a coordinator's verdict does to the people on file.
import server/backend { Tx }
import ./advising
import ./case { Case, Happening, Match, Mention, Verdict }
import ./conflicts { has_clear_holder, has_no_open_case, holders_are_clear }
import ./dividing
import ./history
import ./identity { case_of, mentions_of, person_of }
import ./namesakes
import ./on_file {
  agrees, decides_nothing, is_alone, is_as_it_was, is_at_most_requeued, is_between, is_confirmed,
  is_current, is_of_two_people, is_person, is_searched_for, is_unfounded_dismissal, joins_nobody,
  keeps_dismissals_founded, keeps_history, matches_agree, only_people_change, overlooks_nobody_new,
  party_at, person_at, stays_valid,
}
import ./state { State }

// Joins the match's two people into one. Returns the cases that this takes from their advisers.
pub fn confirm(edit db: State, edit tx: Tx, saved: Match) -> List<Int> {
  claim if succeeds and is_of_two_people(old db, saved) and matches_agree(old db) {
    matches_agree(db)
  }

  claim if succeeds and holders_are_clear(old db) and has_no_open_case(old db, old tx.user_id) {
    holders_are_clear(db)
  }

  claim if succeeds { overlooks_nobody_new(old db, db) }
  claim if succeeds and is_of_two_people(old db, saved) { keeps_dismissals_founded(old db, db) }
  claim if succeeds { keeps_history(old db, db) }
  claim if succeeds {
    every it: Mention { party_at(db, it) == party_at(old db, it) }
  }

  claim if succeeds {
    every number: Int { keeps_case(old db, db, number) }
  }

  claim if succeeds { have_been_heard(db, saved, tx.user_id) }
  claim if succeeds { gives_no_other_verdict(old db, db, saved) }

  (kept, merged) = (person_of(db, saved.candidate), person_of(db, saved.subject))
  hear_both_calls(edit db, tx.user_id, saved)
  spec heard = db
  settle(edit db, saved, :same)
  history.add_for_match(edit db, edit tx, saved, other => :match_confirmed(other))
  identity.make_one_person(edit db, mentions_of(db, merged), kept)
  spec joined = db
  prove have_been_heard(heard, saved, tx.user_id) and have_been_heard(joined, saved, tx.user_id)
  withdrawn = advising.withdraw_conflicted(edit db, edit tx, kept)
  proof if holders_are_clear(heard) { conflicts.joining_only_affects(kept, heard, joined, db) }
  proof on_file.searching_again_is_enough(old db, db)
  proof if is_of_two_people(old db, saved) { on_file.joining_keeps_dismissals(old db, db, saved) }
  prove every number: Int { keeps_case(old db, db, number) } by {
    prove keeps_case(old db, heard, number) and keeps_case(old db, joined, number)
  }

  withdrawn
}

// Whether at most its people have changed, or it has been heard, or has gone back to the queue.
pub spec fn keeps_case(was: State, db: State, number: Int) -> Bool {
  match (was.cases.row(number), db.cases.row(number)) {
    (some(old_case), some(case)) => on_file.differs_only_in_people(
      Case { ..old_case, stage: case.stage, handled_by: case.handled_by },
      case,
    )
      and (case.stage == old_case.stage or (old_case.stage is :open(_) and case.stage is :waiting))
      and every id in old_case.handled_by { case.handled_by.has(id) }
    (old_case, case) => old_case is none and case is none
  }
}

pub fn dismiss(edit db: State, edit tx: Tx, saved: Match) {
  claim if is_of_two_people(old db, saved) and matches_agree(old db) { matches_agree(db) }
  claim if holders_are_clear(old db) and has_no_open_case(old db, old tx.user_id) {
    holders_are_clear(db)
  }

  claim overlooks_nobody_new(old db, db)
  claim if is_of_two_people(old db, saved) and awaits_verdict(old db, saved) {
    keeps_dismissals_founded(old db, db)
  }

  claim have_been_heard(db, saved, tx.user_id)
  claim gives_no_other_verdict(old db, db, saved)

  hear_both_calls(edit db, tx.user_id, saved)
  settle(edit db, saved, :different)
  history.add_for_match(edit db, edit tx, saved, other => :match_dismissed(other))
  proof on_file.searching_again_is_enough(old db, db)
}

pub spec fn awaits_verdict(db: State, saved: Match) -> Bool {
  saved.verdict is :unreviewed and any id: Text { db.matches.row(id) == saved }
}

// Whether no match but the one that was shown has come to count as given.
pub spec fn gives_no_other_verdict(was: State, db: State, shown: Match) -> Bool {
  every id: Text {
    if db.matches.row(id) is some(saved) and saved.is_given {
      was.matches.row(id) == saved or was.matches.row(id) == shown
    }
  }
}

// A review shows both callers' questions, and whoever decides it may become an adviser later.
fn hear_both_calls(edit db: State, user_id: Str, saved: Match) {
  _ = db.cases.update(saved.subject.case_number, case => case.add_handler(user_id))
  _ = db.cases.update(saved.candidate.case_number, case => case.add_handler(user_id))
}

pub spec fn have_been_heard(db: State, saved: Match, user_id: Str) -> Bool {
  every number in [saved.subject.case_number, saved.candidate.case_number] {
    if db.cases.row(number) is some(case) { case.handled_by.has(user_id) }
  }
}

// Takes a verdict back. One party may be joined to a person by several confirmed matches, so all of
// those go back for review together.
pub fn reopen(edit db: State, edit tx: Tx, saved: Match) {
  claim if succeeds { only_reopens(old db, db) }
  claim if succeeds and agrees(old db, saved) { stays_valid(old db, db) }

  if saved.verdict is :same {
    detach(edit db, edit tx, saved.subject, [:same])
  } else {
    send_back(edit db, edit tx, identity.matches_like(db, saved).keys())
  }
}

// For parties whose details have been corrected, since every verdict rested on the old ones.
pub fn review_afresh(edit db: State, edit tx: Tx, mentions: [Mention]) {
  claim if succeeds { only_reopens(old db, db) and stays_valid(old db, db) }
  claim if succeeds and (old db).is_valid() {
    every it in mentions { is_searched_for(db, it) }
  }

  for mention in mentions { detach(edit db, edit tx, mention, [:same, :different]) }
}

pub spec fn only_reopens(was: State, db: State) -> Bool {
  only_people_change(was, db) and decides_nothing(was, db) and keeps_history(was, db)
}

// Makes a party a person of their own again. It sends back their matches whose verdicts are in
// `to_reopen`, and any others that were only settled by way of those.
fn detach(edit db: State, edit tx: Tx, mention: Mention, to_reopen: [Verdict]) {
  proved require to_reopen.has(:same)
  claim if succeeds {
    only_reopens(old db, db) and stays_valid(old db, db) and is_searched_for(db, mention)
  }

  person = person_of(db, mention)
  members = mentions_of(db, person)
  send_back_at(edit db, edit tx, mention, to_reopen)
  prove if (old db).is_valid() { not is_confirmed(db, mention) }
  affected = identity.matches_of(db, person)
  dividing.split(edit db, edit tx, person)
  send_back(edit db, edit tx, unfounded(db, affected))
  prove every id: Text {
    if is_unfounded_dismissal(db, id) { not affected.has(id) }
  }

  proof on_file.dividing_keeps_dismissals(old db, db, person)
  spec divided = db
  prove if (old db).is_valid() { matches_agree(db) }

  // A group may have been compared with others only through a party that it has lost.
  namesakes.suggest_for_each(edit db, edit tx, members.reversed())
  proof on_file.keeping_dismissals_is_enough(divided, db)
  proof if (old db).is_valid() {
    conflicts.splitting_adds_no_conflict(old db, db)
    prove every it: Mention { members.has(it) or is_as_it_was(old db, db, it) }
    on_file.searching_again_is_enough(old db, db)
  }
}

fn send_back_at(edit db: State, edit tx: Tx, mention: Mention, to_reopen: [Verdict]) {
  claim identical(db.cases, old db.cases)
  claim every id: Text { is_sent_back_at(old db, db, id, mention, to_reopen) }
  claim keeps_history(old db, db)

  rows = identity.matches_at(db, mention).filter(((_, saved)) => {
    to_reopen.has(saved.verdict) and not identity.has_removed_party(db, saved)
  })

  send_back(edit db, edit tx, rows.map(row => row.0))
}

spec fn is_sent_back_at(
  was: State,
  db: State,
  id: Str,
  mention: Mention,
  to_reopen: [Verdict],
) -> Bool {
  if was.matches.row(id) is some(saved)
      and saved.names(mention)
      and to_reopen.has(saved.verdict)
      and is_current(was, saved) {
    db.matches.row(id) == saved.reopened()
  } else {
    db.matches.row(id) == was.matches.row(id)
  }
}

// A verdict is unfounded if none that a coordinator gave, and that still stands, leads to it. This
// takes all of the matches of a person who has been divided, and returns the ids of the unfounded.
fn unfounded(db: State, matches: Map<Text, Match>) -> List<Text> {
  claim every id: Text {
    result.has(id) == (matches.get(id) is some(saved) and is_unfounded(db, matches, saved))
  }

  apart = people_judged_different(db, matches)
  matches.keys().filter(id => {
    saved = matches.get(id) else panic("it's one of its keys")
    (one, other) = identity.people_in(db, saved) else return false
    match saved.verdict {
      :same => one != other
      :different => not apart.has((one, other)) and not apart.has((other, one))
      :unreviewed | :lapsed => false
    }
  })
}

spec fn is_unfounded(db: State, matches: Map<Text, Match>, saved: Match) -> Bool {
  (saved.verdict is :same and is_of_two_people(db, saved))
    or (saved.verdict is :different and is_current(db, saved) and not any _, it in matches {
      it.is_given
        and it.verdict is :different
        and is_between(db, it, saved.subject, saved.candidate)
    })
}

fn people_judged_different(db: State, matches: Map<Text, Match>) -> Set<(Text, Text)> {
  claim every people: (Text, Text) {
    result.has(people) == any _, it in matches { tells_apart(db, it, people) }
  }

  var apart = Set<(Text, Text)>()
  for _, saved in matches {
    invariant every people: (Text, Text) {
      apart.has(people)
        == any id, it in matches { not _rest.has(id) and tells_apart(db, it, people) }
    }

    if saved.is_given
        and saved.verdict is :different
        and identity.people_in(db, saved) is some(people) {
      _ = apart.add(people)
    }
  }

  apart
}

spec fn tells_apart(db: State, saved: Match, people: (Text, Text)) -> Bool {
  saved.is_given
    and saved.verdict is :different
    and is_person(db, saved.subject, people.0)
    and is_person(db, saved.candidate, people.1)
}

fn send_back(edit db: State, edit tx: Tx, ids: [Text]) {
  claim identical(db.cases, old db.cases)
  claim every id: Text { is_sent_back(old db, db, id, ids) }
  claim keeps_history(old db, db)

  for done, id in ids {
    invariant identical(db.cases, old db.cases)
    invariant every it: Text { is_sent_back(old db, db, it, ids[..done]) }
    invariant keeps_history(old db, db)

    saved = db.matches.get(id) else panic("no match is ever deleted")
    db.matches.put(id, saved.reopened())
    if saved.verdict is :unreviewed { continue }
    history.add_for_match(
      edit db,
      edit tx,
      saved,
      other => :match_reopened(other),
      undone: saved.verdict,
    )
  }
}

spec fn is_sent_back(was: State, db: State, id: Text, ids: [Text]) -> Bool {
  if was.matches.row(id) is some(saved) and ids.has(id) {
    db.matches.row(id) == saved.reopened()
  } else {
    db.matches.row(id) == was.matches.row(id)
  }
}

// A verdict is about two people, so it goes on every match between them.
fn settle(edit db: State, decided: Match, verdict: Verdict) {
  claim identical(db.cases, old db.cases)
  claim every id: Text {
    db.matches.row(id) == (old db).matches.row(id)
      or ((old db).matches.row(id) is some(saved)
        and db.matches.row(id) == settled(saved, decided, verdict))
  }

  claim if is_of_two_people(old db, decided) {
    every id: Text {
      db.matches.row(id)
        == if (old db).matches.row(id) is some(saved)
            and is_between(old db, saved, decided.subject, decided.candidate) {
              some(settled(saved, decided, verdict))
            } else {
              (old db).matches.row(id)
            }
    }
  }

  for id, saved in identity.matches_like(db, decided) {
    db.matches.put(id, settled(saved, decided, verdict))
  }
}

fn settled(saved: Match, decided: Match, verdict: Verdict) -> Match {
  if saved.verdict == verdict { return saved }
  Match { ..saved, verdict, is_given: saved == decided }
}
