// Works out which parties are one person. Each party starts as a person of their own, and only a
// confirmed match joins two people.
import server/backend { Tx }
import ../share/terms { Party, Side, side_at }
import ./case { Case, Match, Mention }
import ./on_file {
  are_confirmed, is_about, is_between, is_confirmed, is_of_two_people, is_person, person_at,
  share_a_match,
}
import ./state { State }

pub fn case_of(db: State, mention: Mention) -> Case {
  db.cases.get(mention.case_number) else panic("no case is ever deleted")
}

pub fn party_of(db: State, mention: Mention) -> Party {
  case_of(db, mention).party(mention.place) else panic("it's a party on file")
}

pub fn person_of(db: State, mention: Mention) -> Text {
  person_if_any(db, mention) else panic("it's a party on file")
}

// It's none for a party who has been removed.
pub fn person_if_any(db: State, mention: Mention) -> Text? {
  case_of(db, mention).person(mention.place)
}

pub fn has_removed_party(db: State, saved: Match) -> Bool {
  person_if_any(db, saved.subject) is none or person_if_any(db, saved.candidate) is none
}

// An id for someone who isn't on file yet.
pub fn new_person(db: State, edit tx: Tx) -> Text {
  claim every mention: Mention { not is_person(db, mention, result) }

  id = tx.new_id()
  if not mentions_of(db, id).is_empty() { panic("an id is never given out twice") }
  id
}

// The numbers of the cases that have this person on this side.
pub fn cases_of(db: State, person: Str, side: Side) -> List<Int> {
  claim every number: Int {
    result.has(number)
      == (db.cases.row(number) is some(case)
        and if side is :caller { case.caller_id == person } else { case.is_against(person) })
  }

  match side {
    :caller => db.cases.all_with_key(it => it.caller, person).keys()
    :opponent => db.cases.all_with_key(it => it.opponent, person).keys()
  }
}

// Every place where this person appears, oldest first.
pub fn mentions_of(db: State, person: Str) -> List<Mention> {
  claim every mention in result { is_person(db, mention, person) }
  claim every mention: Mention {
    if is_person(db, mention, person) { result.has(mention) }
  }

  numbers = cases_of(db, person, :caller) + cases_of(db, person, :opponent)
  prove every it: Mention {
    if is_person(db, it, person) { numbers.has(it.case_number) }
  }

  all = numbers.flat_map(number => mentions_in(db, number, person))
  prove every it: Mention {
    if is_person(db, it, person) { all.has(it) }
  }

  all.sorted_by(mention => mention.case_number)
}

// There are several if two of the case's opposing parties have turned out to be this person.
pub fn mentions_in(db: State, case_number: Int, person: Str) -> List<Mention> {
  claim every it: Mention {
    result.has(it) == (it.case_number == case_number and is_person(db, it, person))
  }

  places = db.cases.read(case_number, case => case.places().filter(it => case.person(it) == person))
  (places else []).map(place => Mention { case_number, place })
}

// The matches that name this party, with their ids.
pub fn matches_at(db: State, mention: Mention) -> List<(Text, Match)> {
  claim every (id, saved) in result { db.matches.row(id) == saved and saved.names(mention) }
  claim every id: Text {
    if db.matches.row(id) is some(saved) and saved.names(mention) {
      any row in result { row.0 == id }
    }
  }

  db.matches.all_with_key(it => it.mention, mention.key()).to_list()
}

// Every match that names this person, by id.
pub fn matches_of(db: State, person: Str) -> Map<Text, Match> {
  claim every id, saved in result { db.matches.row(id) == saved and is_about(db, saved, person) }
  claim every id: Text {
    if db.matches.row(id) is some(saved) and is_about(db, saved, person) { result.has(id) }
  }

  var found = Map<Text, Match>()
  mentions = mentions_of(db, person)
  for done, mention in mentions {
    invariant every id: Text {
      if db.matches.row(id) is some(saved)
          and (mentions[..done].has(saved.subject) or mentions[..done].has(saved.candidate)) {
        found.has(id)
      }
    }

    for (id, saved) in matches_at(db, mention) { found[id] = saved }
  }

  found
}

// This match, and any others between the same two people.
pub fn matches_like(db: State, saved: Match) -> Map<Text, Match> {
  claim every id, found in result { db.matches.row(id) == found }
  claim if is_of_two_people(db, saved) {
    every id: Text {
      if db.matches.row(id) is some(found) {
        result.has(id) == is_between(db, found, saved.subject, saved.candidate)
      }
    }
  }

  other = person_of(db, saved.candidate)
  var found = matches_of(db, person_of(db, saved.subject))
  found.retain(
    (_, it) => person_if_any(db, it.subject) == other or person_if_any(db, it.candidate) == other
  )
  found
}

// A given link is a confirmation that a coordinator gave, and not one that only followed. This
// returns a party, and all those whom a chain of such links makes the same person.
pub fn group_by_given_links(db: State, start: Mention) -> List<Mention> {
  claim result.has(start)
  claim every id: Text {
    if db.matches.row(id) is some(saved) and is_given_link(db, saved) {
      result.has(saved.subject) == result.has(saved.candidate)
    }
  }

  claim every member in result { goes_with(db, start, member) }

  var group = List<Mention>(), to_visit: List<Mention> = [start]
  while to_visit.pop() is some(mention) {
    invariant group.has(start) or to_visit.has(start)
    invariant every it in to_visit { goes_with(db, start, it) }
    invariant every it in group {
      every other: Mention {
        if have_given_link(db, it, other) { group.has(other) or to_visit.has(other) }
      }
    }

    if group.has(mention) { continue }
    group.push(mention)
    to_visit.extend(given_links_at(db, mention))
  }

  group
}

spec fn is_given_link(db: State, saved: Match) -> Bool {
  saved.is_given
    and saved.verdict is :same
    and person_at(db, saved.subject) == person_at(db, saved.candidate)
}

spec fn have_given_link(db: State, one: Mention, other: Mention) -> Bool {
  any id: Text {
    db.matches.row(id) is some(saved)
      and is_given_link(db, saved)
      and saved.names(one)
      and saved.names(other)
  }
}

spec fn goes_with(db: State, start: Mention, member: Mention) -> Bool {
  member == start
    or (is_confirmed(db, start)
      and is_confirmed(db, member)
      and person_at(db, member) == person_at(db, start))
}

// Both parties of each confirmation that was given about this one.
fn given_links_at(db: State, mention: Mention) -> List<Mention> {
  claim every other in result {
    are_confirmed(db, mention, other) and person_at(db, other) == person_at(db, mention)
  }

  claim every other: Mention {
    if have_given_link(db, mention, other) { result.has(other) }
  }

  confirmed = matches_at(db, mention).filter(((_, saved)) => {
    saved.verdict is :same
      and (saved.is_given or history_shows_given(db, saved))
      and person_if_any(db, saved.subject) == person_if_any(db, saved.candidate)
  })

  confirmed.flat_map(row => [row.1.subject, row.1.candidate])
}

// Whether a confirmation that isn't marked `is_given` was given all the same, under a release that
// had no such mark. Each that was given got a line, and another when it was sent back. Those name
// only the other case, so they have to account for every confirmed match between the two.
// Dismissals could go back with no line, so this can't tell those.
//
// A match doesn't say which release saved it, so this is also asked about today's confirmations
// that only followed. That's safe, since one of those adds a confirmed match and no line, and so
// the lines fall short.
fn history_shows_given(db: State, saved: Match) -> Bool {
  (number, other) = (saved.subject.case_number, saved.candidate.case_number)
  var standing = 0
  for event in db.history.all().under(number).values() {
    if event.what == :match_confirmed(other) { standing += 1 }
    may_undo_one = event.what == :match_reopened(other) and event.undone != :different
    if may_undo_one and standing > 0 { standing -= 1 }
  }

  standing > 0
    and standing >= db.matches.all_by(it => it.mention).under(number).values().count(it => {
      it.verdict is :same and (it.subject.case_number == other or it.candidate.case_number == other)
    })
}

// The people whom a match is between, unless a party has been removed.
pub fn people_in(db: State, saved: Match) -> (Text, Text)? {
  (try person_if_any(db, saved.subject), try person_if_any(db, saved.candidate))
}

// This person, and everyone who shares a match with them.
pub fn compared_with(db: State, person: Str) -> Set<Text> {
  claim result.has(person)
  claim every other in result { other == person or share_a_match(db, person, other) }

  var people = Set<Text>()
  _ = people.add(person)
  for _, found in matches_of(db, person) {
    invariant people.has(person)
    invariant every other in people { other == person or share_a_match(db, person, other) }

    (subject, candidate) = people_in(db, found) else continue
    _ = people.add(subject)
    _ = people.add(candidate)
  }

  people
}
