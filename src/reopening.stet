// Sends matches back for review, after "Review again" or a correction. This is rule 6 in NOTES.md.
import server/backend { Tx }
import ./case { Match, Mention, Verdict }
import ./conflicts
import ./dividing
import ./history
import ./identity { mentions_of, person_of }
import ./namesakes
import ./on_file {
  agrees, decides_nothing, is_as_it_was, is_between, is_confirmed, is_current, is_of_two_people,
  is_person, is_searched_for, is_unfounded_dismissal, keeps_dismissals_founded, keeps_history,
  matches_agree, only_people_change, stays_valid,
}
import ./state { State }

// Takes a verdict back. One party may be joined to a person by several confirmed matches, so all of
// those go back for review together.
pub fn reopen(edit db: State, edit tx: Tx, saved: Match) {
  claim if succeeds { only_reopens(old db, db) }
  claim if succeeds and agrees(old db, saved) { stays_valid(old db, db) }

  if saved.verdict is :same {
    detach(edit db, edit tx, saved.subject, [:same])
  } else {
    send_back(edit db, edit tx, identity.matches_like(db, saved).keys())
  }
}

// For parties whose details have been corrected, since every verdict rested on the old ones.
pub fn review_afresh(edit db: State, edit tx: Tx, mentions: [Mention]) {
  claim if succeeds { only_reopens(old db, db) and stays_valid(old db, db) }
  claim if succeeds and (old db).is_valid() {
    every it in mentions { is_searched_for(db, it) }
  }

  for mention in mentions { detach(edit db, edit tx, mention, [:same, :different]) }
}

// Makes a party a person of their own again. It sends back their matches whose verdicts are in
// `to_reopen`, and any others that were only settled by way of those.
fn detach(edit db: State, edit tx: Tx, mention: Mention, to_reopen: [Verdict]) {
  proved require to_reopen.has(:same)
  claim if succeeds {
    only_reopens(old db, db) and stays_valid(old db, db) and is_searched_for(db, mention)
  }

  person = person_of(db, mention)
  members = mentions_of(db, person)
  send_back_at(edit db, edit tx, mention, to_reopen)
  prove if (old db).is_valid() { not is_confirmed(db, mention) }
  affected = identity.matches_of(db, person)
  dividing.split(edit db, edit tx, person)
  send_back(edit db, edit tx, unfounded(db, affected))
  prove every id: Text {
    if is_unfounded_dismissal(db, id) { not affected.has(id) }
  }

  proof on_file.dividing_keeps_dismissals(old db, db, person)
  spec divided = db
  prove if (old db).is_valid() { matches_agree(db) }

  // A group may have been compared with others only through a party that it has lost.
  namesakes.suggest_for_each(edit db, edit tx, members.reversed())
  proof on_file.keeping_dismissals_is_enough(divided, db)
  proof if (old db).is_valid() {
    conflicts.splitting_adds_no_conflict(old db, db)
    prove every it: Mention { members.has(it) or is_as_it_was(old db, db, it) }
    on_file.searching_again_is_enough(old db, db)
  }
}

fn send_back_at(edit db: State, edit tx: Tx, mention: Mention, to_reopen: [Verdict]) {
  claim identical(db.cases, old db.cases)
  claim every id: Text { is_sent_back_at(old db, db, id, mention, to_reopen) }
  claim keeps_history(old db, db)

  rows = identity.matches_at(db, mention).filter(((_, saved)) => {
    to_reopen.has(saved.verdict) and not identity.has_removed_party(db, saved)
  })

  send_back(edit db, edit tx, rows.map(row => row.0))
}

fn send_back(edit db: State, edit tx: Tx, ids: [Text]) {
  claim identical(db.cases, old db.cases)
  claim every id: Text { is_sent_back(old db, db, id, ids) }
  claim keeps_history(old db, db)

  for done, id in ids {
    invariant identical(db.cases, old db.cases)
    invariant every it: Text { is_sent_back(old db, db, it, ids[..done]) }
    invariant keeps_history(old db, db)

    saved = db.matches.get(id) else panic("no match is ever deleted")
    db.matches.put(id, saved.reopened())
    if saved.verdict is :unreviewed { continue }
    history.add_for_match(
      edit db,
      edit tx,
      saved,
      other => :match_reopened(other),
      undone: saved.verdict,
    )
  }
}

// A verdict is unfounded if none that a coordinator gave, and that still stands, leads to it. This
// takes all of the matches of a person who has been divided, and returns the ids of the unfounded.
fn unfounded(db: State, matches: Map<Text, Match>) -> List<Text> {
  claim every id: Text {
    result.has(id) == (matches.get(id) is some(saved) and is_unfounded(db, matches, saved))
  }

  apart = people_judged_different(db, matches)
  matches.keys().filter(id => {
    saved = matches.get(id) else panic("it's one of its keys")
    (one, other) = identity.people_in(db, saved) else return false
    match saved.verdict {
      :same => one != other
      :different => not apart.has((one, other)) and not apart.has((other, one))
      :unreviewed | :lapsed => false
    }
  })
}

fn people_judged_different(db: State, matches: Map<Text, Match>) -> Set<(Text, Text)> {
  claim every people: (Text, Text) {
    result.has(people) == any _, it in matches { tells_apart(db, it, people) }
  }

  var apart = Set<(Text, Text)>()
  for _, saved in matches {
    invariant every people: (Text, Text) {
      apart.has(people)
        == any id, it in matches { not _rest.has(id) and tells_apart(db, it, people) }
    }

    if saved.is_given
        and saved.verdict is :different
        and identity.people_in(db, saved) is some(people) {
      _ = apart.add(people)
    }
  }

  apart
}

// ## Words for the claims above

pub spec fn only_reopens(was: State, db: State) -> Bool {
  only_people_change(was, db) and decides_nothing(was, db) and keeps_history(was, db)
}

spec fn is_sent_back_at(
  was: State,
  db: State,
  id: Str,
  mention: Mention,
  to_reopen: [Verdict],
) -> Bool {
  if was.matches.row(id) is some(saved)
      and saved.names(mention)
      and to_reopen.has(saved.verdict)
      and is_current(was, saved) {
    db.matches.row(id) == saved.reopened()
  } else {
    db.matches.row(id) == was.matches.row(id)
  }
}

spec fn is_sent_back(was: State, db: State, id: Text, ids: [Text]) -> Bool {
  if was.matches.row(id) is some(saved) and ids.has(id) {
    db.matches.row(id) == saved.reopened()
  } else {
    db.matches.row(id) == was.matches.row(id)
  }
}

spec fn is_unfounded(db: State, matches: Map<Text, Match>, saved: Match) -> Bool {
  (saved.verdict is :same and is_of_two_people(db, saved))
    or (saved.verdict is :different and is_current(db, saved) and not any _, it in matches {
      it.is_given
        and it.verdict is :different
        and is_between(db, it, saved.subject, saved.candidate)
    })
}

spec fn tells_apart(db: State, saved: Match, people: (Text, Text)) -> Bool {
  saved.is_given
    and saved.verdict is :different
    and is_person(db, saved.subject, people.0)
    and is_person(db, saved.candidate, people.1)
}
