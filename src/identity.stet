// Works out which parties are one person. Each party starts as a person of their own, and only a
// confirmed match joins two people.
import server/backend { Tx }
import ../share/terms { Party, Side }
import ./case { Case, Match, Mention }
import ./likeness
import ./on_file {
  are_compared, are_namesakes, is_searched_for, overlooks_nobody_new, share_a_match, agrees,
  are_confirmed, confirmed_are_one, is_about, is_between, is_confirmed, is_of_two_people, is_person,
  person_at, resembles,
}
import ./spelling
import ./state { State }

pub fn case_of(db: State, mention: Mention) -> Case {
  db.cases.get(mention.case_number) else panic("no case is ever deleted")
}

pub fn party_of(db: State, mention: Mention) -> Party { case_of(db, mention).party(mention.side) }
pub fn person_of(db: State, mention: Mention) -> Text { case_of(db, mention).person(mention.side) }

// An id for someone who isn't on file yet.
pub fn new_person(db: State, edit tx: Tx) -> Text {
  claim every mention: Mention { not is_person(db, mention, result) }

  id = tx.new_id()
  if not mentions_of(db, id).is_empty() { panic("an id is never given out twice") }
  id
}

// The numbers of the cases that have this person on this side.
pub fn cases_of(db: State, person: Str, side: Side) -> List<Int> {
  claim every case_number in result { is_person(db, Mention { case_number, side }, person) }
  claim every case_number: Int {
    if is_person(db, Mention { case_number, side }, person) { result.has(case_number) }
  }

  match side {
    :caller => db.cases.all_with_key(it => it.caller, person).keys()
    :opponent => db.cases.all_with_key(it => it.opponent, person).keys()
  }
}

// Every place where this person appears, oldest first.
pub fn mentions_of(db: State, person: Str) -> List<Mention> {
  claim every mention in result { is_person(db, mention, person) }
  claim every mention: Mention {
    if is_person(db, mention, person) { result.has(mention) }
  }

  all = Side.all.flat_map(side => cases_of(db, person, side)
    .map(case_number => Mention { case_number, side }))
  all.sorted_by(mention => mention.case_number)
}

// The matches that name this party, with their ids.
pub fn matches_at(db: State, mention: Mention) -> List<(Text, Match)> {
  claim every (id, saved) in result { db.matches.row(id) == saved and saved.names(mention) }
  claim every id: Text {
    if db.matches.row(id) is some(saved) and saved.names(mention) {
      any row in result { row.0 == id }
    }
  }

  db.matches.all_with_key(it => it.mention, mention.key()).to_list()
}

// Every match that names this person, by id.
pub fn matches_of(db: State, person: Str) -> Map<Text, Match> {
  claim every id, saved in result { db.matches.row(id) == saved and is_about(db, saved, person) }
  claim every id: Text {
    if db.matches.row(id) is some(saved) and is_about(db, saved, person) { result.has(id) }
  }

  var found = Map<Text, Match>()
  mentions = mentions_of(db, person)
  for done, mention in mentions {
    invariant every id: Text {
      if db.matches.row(id) is some(saved)
          and (mentions[..done].has(saved.subject) or mentions[..done].has(saved.candidate)) {
        found.has(id)
      }
    }

    for (id, saved) in matches_at(db, mention) { found[id] = saved }
  }

  found
}

// This match, and any others between the same two people.
pub fn matches_like(db: State, saved: Match) -> Map<Text, Match> {
  claim every id, found in result { db.matches.row(id) == found }
  claim if is_of_two_people(db, saved) {
    every id: Text {
      if db.matches.row(id) is some(found) {
        result.has(id) == is_between(db, found, saved.subject, saved.candidate)
      }
    }
  }

  other = person_of(db, saved.candidate)
  var found = matches_of(db, person_of(db, saved.subject))
  found.retain(
    (_, it) => person_of(db, it.subject) == other or person_of(db, it.candidate) == other
  )
  found
}

// A party, and all those that a chain of confirmed matches leads to.
pub fn confirmed_group(db: State, start: Mention) -> List<Mention> {
  claim result.has(start)
  claim every id: Text {
    if db.matches.row(id) is some(saved) and saved.verdict is :same {
      result.has(saved.subject) == result.has(saved.candidate)
    }
  }

  claim every member in result { goes_with(db, start, member) }

  var group = List<Mention>(), to_visit: List<Mention> = [start]
  while to_visit.pop() is some(mention) {
    invariant group.has(start) or to_visit.has(start)
    invariant every it in group { goes_with(db, start, it) }
    invariant every it in to_visit { goes_with(db, start, it) }
    invariant every it in group {
      every other: Mention {
        if are_confirmed(db, it, other) { group.has(other) or to_visit.has(other) }
      }
    }

    if group.has(mention) { continue }
    group.push(mention)
    to_visit.extend(confirmed_with(db, mention))
  }

  group
}

spec fn goes_with(db: State, start: Mention, member: Mention) -> Bool {
  member == start
    or (is_confirmed(db, start)
      and is_confirmed(db, member)
      and if confirmed_are_one(db) { person_at(db, member) == person_at(db, start) })
}

// Both parties of each confirmed match that names this one.
fn confirmed_with(db: State, mention: Mention) -> List<Mention> {
  claim every other in result { are_confirmed(db, mention, other) }
  claim every other: Mention {
    if are_confirmed(db, mention, other) { result.has(other) }
  }

  confirmed = matches_at(db, mention).filter(row => row.1.verdict is :same)
  confirmed.flat_map(row => [row.1.subject, row.1.candidate])
}

// The parties in any case who might be this one, the likeliest and then the newest first.
pub fn lookalikes(db: State, party: Party) -> List<Mention> {
  // The index misses nobody whom a comparison with every party on file would find.
  claim every mention: Mention {
    if resembles(db, party, mention) { result.has(mention) }
  }

  numbers = cases_to_compare(db, party.name)
  prove every it: Mention {
    if resembles(db, party, it) { numbers.has(it.case_number) }
  }

  var found = List<Mention>()
  for done, number in numbers {
    invariant every it: Mention {
      if resembles(db, party, it) and numbers[..done].has(it.case_number) { found.has(it) }
    }

    found.extend(lookalikes_in(db, party, number))
  }

  prove every it: Mention {
    if resembles(db, party, it) { found.has(it) }
  }

  found.sorted_by(mention => Int(likeness.compare(party, party_of(db, mention)).strength))
}

fn lookalikes_in(db: State, party: Party, case_number: Int) -> List<Mention> {
  claim every it: Mention {
    if it.case_number == case_number and resembles(db, party, it) { result.has(it) }
  }

  case = db.cases.get(case_number) else panic("no case is ever deleted")
  sides = Side.all.filter(side => likeness.may_be_same(party, case.party(side)))
  sides.map(side => Mention { case_number, side })
}

// The numbers of the cases that share a key with this name, each once and the newest first.
fn cases_to_compare(db: State, name: Str) -> List<Int> {
  claim every number: Int {
    if db.cases.row(number) is some(case)
        and (spelling.share_a_key(name, case.caller.name)
          or spelling.share_a_key(name, case.opponent.name)) {
      result.has(number)
    }
  }

  keys = spelling.name_keys(name)
  var numbers = List<Int>()
  for done, key in keys {
    invariant every it in keys[..done] {
      every number: Int {
        if has_key(db, number, it) { numbers.has(number) }
      }
    }

    numbers.extend(cases_with_key(db, key))
  }

  spec all = numbers
  numbers.sort()
  numbers.dedup()
  prove every number in all { numbers.has(number) }
  prove every number in all { numbers.reversed().has(number) }
  numbers.reversed()
}

spec fn has_key(db: State, number: Int, key: Str) -> Bool {
  db.cases.row(number) is some(case)
    and (spelling.has_key(case.caller.name, key) or spelling.has_key(case.opponent.name, key))
}

fn cases_with_key(db: State, key: Str) -> List<Int> {
  claim every number: Int {
    if has_key(db, number, key) { result.has(number) }
  }

  db.cases.all_with_key(it => it.name, key).keys()
}

pub fn suggest_for_each(edit db: State, edit tx: Tx, subjects: [Mention]) {
  claim identical(db.cases, old db.cases) and only_suggests(old db, db)
  claim every it in subjects { is_searched_for(db, it) }

  for done, subject in subjects {
    invariant identical(db.cases, old db.cases) and only_suggests(old db, db)
    invariant every it in subjects[..done] { is_searched_for(db, it) }

    suggest_matches(edit db, edit tx, subject)
  }
}

// Adds one match for each person whom `subject` resembles, and hasn't yet been compared with.
fn suggest_matches(edit db: State, edit tx: Tx, subject: Mention) {
  claim identical(db.cases, old db.cases)
  claim only_suggests(old db, db)
  claim is_searched_for(db, subject)
  claim overlooks_nobody_new(old db, db)

  candidates = new_candidates(db, subject)
  for done, candidate in candidates {
    invariant identical(db.cases, old db.cases) and only_suggests(old db, db)
    invariant every it in candidates[..done] {
      any id: Text { db.matches.row(id) == Match { subject, candidate: it } }
    }

    db.matches.insert(tx.new_id(), Match { subject, candidate })
  }

  prove every it in candidates { are_compared(db, subject, it) }
  prove every one: Mention {
    every other: Mention {
      if are_compared(old db, one, other) { are_compared(db, one, other) }
    }
  }
}

pub spec fn only_suggests(was: State, db: State) -> Bool {
  every id: Text {
    db.matches.row(id) == was.matches.row(id)
      or (was.matches.row(id) is none
        and db.matches.row(id) is some(saved)
        and saved.verdict is :unreviewed
        and agrees(db, saved))
  }
}

fn new_candidates(db: State, subject: Mention) -> List<Mention> {
  claim every it in result { agrees(db, Match { subject, candidate: it }) }
  claim every other: Mention {
    if are_namesakes(db, subject, other) {
      are_compared(db, subject, other)
        or any it in result { person_at(db, it) == person_at(db, other) }
    }
  }

  person = person_of(db, subject)
  var compared = compared_with(db, person), candidates = List<Mention>()
  others = lookalikes(db, party_of(db, subject))
  for done, other in others {
    invariant compared.has(person)
    invariant every it in candidates { agrees(db, Match { subject, candidate: it }) }
    invariant every id in compared {
      id == person
        or share_a_match(db, person, id)
        or any it in candidates { is_person(db, it, id) }
    }

    invariant every it in others[..done] {
      it.case_number == subject.case_number or (person_at(db, it) is some(id) and compared.has(id))
    }

    if other.case_number != subject.case_number and compared.add(person_of(db, other)) {
      candidates.push(other)
    }
  }

  candidates
}

// This person, and everyone who shares a match with them.
pub fn compared_with(db: State, person: Str) -> Set<Text> {
  claim result.has(person)
  claim every other in result { other == person or share_a_match(db, person, other) }

  var people = Set<Text>()
  _ = people.add(person)
  for _, found in matches_of(db, person) {
    invariant people.has(person)
    invariant every other in people { other == person or share_a_match(db, person, other) }

    _ = people.add(person_of(db, found.subject))
    _ = people.add(person_of(db, found.candidate))
  }

  people
}
