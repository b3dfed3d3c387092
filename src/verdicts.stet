// What a coordinator's verdict does to the people on file.
import calls
import server/backend { Tx }
import ./advising
import ./case { Case, Happening, Match, Mention, Verdict }
import ./conflicts
import ./history
import ./identity { case_of, mentions_of, person_of }
import ./state { State }

// Joins the match's two people into one. Returns the cases that this takes from their advisers.
pub fn confirm(edit db: State, edit tx: Tx, saved: Match) -> List<Int> {
  (kept, merged) = (person_of(db, saved.candidate), person_of(db, saved.subject))
  settle(edit db, saved, :same)
  add_to_histories(edit db, edit tx, saved, other => :match_confirmed(other))
  for mention in mentions_of(db, merged) { set_person(edit db, mention, kept) }
  withdraw_conflicted(edit db, edit tx, kept)
}

// Refusing the match instead would keep the truth off the record, and leave the adviser at work.
fn withdraw_conflicted(edit db: State, edit tx: Tx, person: Str) -> List<Int> {
  var withdrawn = List<Int>()
  for mention in mentions_of(db, person) {
    number = mention.case_number
    adviser = conflicts.conflicted_holder(db, number) else continue
    advising.return_to_queue(edit db, edit tx, number, :conflict_found)
    db.withdrawals.put((adviser, number), tx.now)
    withdrawn.push(number)
  }

  withdrawn
}

pub fn dismiss(edit db: State, edit tx: Tx, saved: Match) {
  settle(edit db, saved, :different)
  add_to_histories(edit db, edit tx, saved, other => :match_dismissed(other))
}

// Takes a verdict back. One party may be joined to a person by several confirmed matches, so all of
// those go back for review together.
pub fn reopen(edit db: State, edit tx: Tx, saved: Match) {
  if saved.verdict is :same {
    detach(edit db, edit tx, saved.subject, [:same])
  } else {
    settle(edit db, saved, :unreviewed)
    add_to_histories(edit db, edit tx, saved, other => :match_reopened(other))
  }
}

// For a party whose details have been corrected, since every verdict rested on the old ones.
pub fn review_afresh(edit db: State, edit tx: Tx, mention: Mention) {
  detach(edit db, edit tx, mention, [:same, :different])
}

// Makes a party a person of their own again, and reopens their matches that have these verdicts.
fn detach(edit db: State, edit tx: Tx, mention: Mention, undone: [Verdict]) {
  for (id, saved) in db.matches.all_with_key(it => it.mention, mention.key()).to_list() {
    if not undone.has(saved.verdict) { continue }
    db.matches.put(id, Match { ..saved, verdict: :unreviewed })
    add_to_histories(edit db, edit tx, saved, other => :match_reopened(other))
  }

  split(edit db, edit tx, person_of(db, mention))
}

// Divides a person into the groups that confirmed matches still hold together. A group may have
// been compared with others only through a party that it has lost, so it's searched for again.
fn split(edit db: State, edit tx: Tx, person: Str) {
  mentions = mentions_of(db, person)
  for mention in mentions {
    if person_of(db, mention) != person { continue }
    new_person = tx.new_id()
    for member in identity.confirmed_group(db, mention) { set_person(edit db, member, new_person) }
  }

  for mention in reverse mentions { identity.suggest_matches(edit db, edit tx, mention) }
}

// Each of the match's cases gets a line that names the other.
fn add_to_histories(edit db: State, edit tx: Tx, saved: Match, what: fn(Int) -> Happening) {
  (first, second) = (saved.subject.case_number, saved.candidate.case_number)
  history.add(edit db, edit tx, first, what(second))
  history.add(edit db, edit tx, second, what(first))
}

// A verdict is about two people, so it goes on every match between them.
fn settle(edit db: State, decided: Match, verdict: Verdict) {
  for id, saved in identity.matches_like(db, decided) {
    db.matches.put(id, Match { ..saved, verdict })
  }
}

fn set_person(edit db: State, mention: Mention, person: Str) {
  case = case_of(db, mention)
  if case.person(mention.side.other()) == person {
    fail calls.invalid(`They can't be one person, since they oppose each other in case {number}.`)
      .with_value("number", "{mention.case_number}")
  }

  db.cases.put(mention.case_number, match mention.side {
    :caller => Case { ..case, caller_id: person }
    :opponent => Case { ..case, opponent_id: person }
  })
}
