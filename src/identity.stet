// Works out which parties are one person. Each party starts as a person of their own, and only a
// confirmed match joins two people.
import calls
import server/backend { Tx }
import ../share/terms { Party, Side, caller_place, side_at }
import ./case { Case, Match, Mention }
import ./on_file {
  is_about, is_between, is_of_two_people, is_person, only_people_change, person_at, share_a_match,
}
import ./state { State }

pub fn case_of(db: State, mention: Mention) -> Case {
  db.cases.get(mention.case_number) else panic("no case is ever deleted")
}

pub fn party_of(db: State, mention: Mention) -> Party {
  case_of(db, mention).party(mention.place) else panic("it's a party on file")
}

pub fn person_of(db: State, mention: Mention) -> Text {
  person_if_any(db, mention) else panic("it's a party on file")
}

// It's none for a party who has been removed.
pub fn person_if_any(db: State, mention: Mention) -> Text? {
  case_of(db, mention).person(mention.place)
}

pub fn has_removed_party(db: State, saved: Match) -> Bool {
  person_if_any(db, saved.subject) is none or person_if_any(db, saved.candidate) is none
}

// An id for someone who isn't on file yet.
pub fn new_person(db: State, edit tx: Tx) -> Text {
  claim every mention: Mention { not is_person(db, mention, result) }

  id = tx.new_id()
  if not mentions_of(db, id).is_empty() { panic("an id is never given out twice") }
  id
}

pub fn make_one_person(edit db: State, mentions: [Mention], person: Str) {
  claim identical(db.matches, old db.matches)
  claim only_people_change(old db, db)
  claim if succeeds {
    every mention: Mention {
      if mentions.has(mention) {
        is_person(db, mention, person)
      } else {
        person_at(db, mention) == person_at(old db, mention)
      }
    }
  }

  for mention in mentions { set_person(edit db, mention, person) }
}

fn set_person(edit db: State, mention: Mention, person: Str) {
  var case = case_of(db, mention)
  if case.person(mention.place) is none { panic("a removed party has no confirmed match") }
  is_caller = mention.place == caller_place
  is_on_other_side = if is_caller { case.is_against(person) } else { case.caller_id == person }
  if is_on_other_side {
    fail calls.invalid(`They can't be one person, since they oppose each other in case {number}.`)
      .with_value("number", "{mention.case_number}")
  }

  // allow(slow-guard): Its test goes through one case's parties.
  if is_caller { case.caller_id = person } else { case.opposing[mention.place - 1].person = person }
  db.cases.put(mention.case_number, case)
}

// The numbers of the cases that have this person on this side.
pub fn cases_of(db: State, person: Str, side: Side) -> List<Int> {
  claim every number: Int {
    result.has(number)
      == (db.cases.row(number) is some(case)
        and if side is :caller { case.caller_id == person } else { case.is_against(person) })
  }

  match side {
    :caller => db.cases.all_with_key(it => it.caller, person).keys()
    :opponent => db.cases.all_with_key(it => it.opponent, person).keys()
  }
}

// Every place where this person appears, oldest first.
pub fn mentions_of(db: State, person: Str) -> List<Mention> {
  claim every mention in result { is_person(db, mention, person) }
  claim every mention: Mention {
    if is_person(db, mention, person) { result.has(mention) }
  }

  numbers = cases_of(db, person, :caller) + cases_of(db, person, :opponent)
  prove every it: Mention {
    if is_person(db, it, person) { numbers.has(it.case_number) }
  }

  all = numbers.flat_map(number => mentions_in(db, number, person))
  prove every it: Mention {
    if is_person(db, it, person) { all.has(it) }
  }

  all.sorted_by(mention => mention.case_number)
}

// There are several if two of the case's opposing parties have turned out to be this person.
pub fn mentions_in(db: State, case_number: Int, person: Str) -> List<Mention> {
  claim every it: Mention {
    result.has(it) == (it.case_number == case_number and is_person(db, it, person))
  }

  places = db.cases.read(case_number, case => case.places().filter(it => case.person(it) == person))
  (places else []).map(place => Mention { case_number, place })
}

// The matches that name this party, with their ids.
pub fn matches_at(db: State, mention: Mention) -> List<(Text, Match)> {
  claim every (id, saved) in result { db.matches.row(id) == saved and saved.names(mention) }
  claim every id: Text {
    if db.matches.row(id) is some(saved) and saved.names(mention) {
      any row in result { row.0 == id }
    }
  }

  db.matches.all_with_key(it => it.mention, mention.key()).to_list()
}

// Every match that names this person, by id.
pub fn matches_of(db: State, person: Str) -> Map<Text, Match> {
  claim every id, saved in result { db.matches.row(id) == saved and is_about(db, saved, person) }
  claim every id: Text {
    if db.matches.row(id) is some(saved) and is_about(db, saved, person) { result.has(id) }
  }

  var found = Map<Text, Match>()
  mentions = mentions_of(db, person)
  for done, mention in mentions {
    invariant every id: Text {
      if db.matches.row(id) is some(saved)
          and (mentions[..done].has(saved.subject) or mentions[..done].has(saved.candidate)) {
        found.has(id)
      }
    }

    for (id, saved) in matches_at(db, mention) { found[id] = saved }
  }

  found
}

// This match, and any others between the same two people.
pub fn matches_like(db: State, saved: Match) -> Map<Text, Match> {
  claim every id, found in result { db.matches.row(id) == found }
  claim if is_of_two_people(db, saved) {
    every id: Text {
      if db.matches.row(id) is some(found) {
        result.has(id) == is_between(db, found, saved.subject, saved.candidate)
      }
    }
  }

  other = person_of(db, saved.candidate)
  var found = matches_of(db, person_of(db, saved.subject))
  found.retain(
    (_, it) => person_if_any(db, it.subject) == other or person_if_any(db, it.candidate) == other
  )
  found
}

// The people whom a match is between, unless a party has been removed.
pub fn people_in(db: State, saved: Match) -> (Text, Text)? {
  (try person_if_any(db, saved.subject), try person_if_any(db, saved.candidate))
}

// This person, and everyone who shares a match with them.
pub fn compared_with(db: State, person: Str) -> Set<Text> {
  claim result.has(person)
  claim every other in result { other == person or share_a_match(db, person, other) }

  var people = Set<Text>()
  _ = people.add(person)
  for _, found in matches_of(db, person) {
    invariant people.has(person)
    invariant every other in people { other == person or share_a_match(db, person, other) }

    (subject, candidate) = people_in(db, found) else continue
    _ = people.add(subject)
    _ = people.add(candidate)
  }

  people
}
