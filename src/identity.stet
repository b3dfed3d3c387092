// Works out which parties are one person. Each party starts as a person of their own, and only a
// confirmed match joins two people.
import server/backend { Tx }
import ../share/terms { Party, Side }
import ./case { Case, Match, Mention }
import ./likeness
import ./spelling
import ./state { State }

pub fn case_of(db: State, mention: Mention) -> Case {
  db.cases.get(mention.case_number) else panic("no case is ever deleted")
}

pub fn party_of(db: State, mention: Mention) -> Party { case_of(db, mention).party(mention.side) }
pub fn person_of(db: State, mention: Mention) -> Text { case_of(db, mention).person(mention.side) }

// The numbers of the cases that have this person on this side.
pub fn cases_of(db: State, person: Str, side: Side) -> List<Int> {
  claim every case_number in result { is_person(db, Mention { case_number, side }, person) }
  claim every case_number: Int {
    if is_person(db, Mention { case_number, side }, person) { result.has(case_number) }
  }

  match side {
    :caller => db.cases.all_with_key(it => it.caller, person).keys()
    :opponent => db.cases.all_with_key(it => it.opponent, person).keys()
  }
}

pub spec fn is_person(db: State, mention: Mention, person: Str) -> Bool {
  db.cases.row(mention.case_number) is some(case)
    and person == if mention.side is :caller { case.caller_id } else { case.opponent_id }
}

// Every place where this person appears, oldest first.
pub fn mentions_of(db: State, person: Str) -> List<Mention> {
  all = Side.all.flat_map(side => cases_of(db, person, side)
    .map(case_number => Mention { case_number, side }))
  all.sorted_by(mention => mention.case_number)
}

// Every match that names this person, by id.
pub fn matches_of(db: State, person: Str) -> Map<Text, Match> {
  var found = Map<Text, Match>()
  for mention in mentions_of(db, person) {
    for row in db.matches.all_with_key(it => it.mention, mention.key()) {
      found[row.key()] = row.value()
    }
  }

  found
}

// This match, and any others between the same two people.
pub fn matches_like(db: State, saved: Match) -> Map<Text, Match> {
  other = person_of(db, saved.candidate)
  var found = matches_of(db, person_of(db, saved.subject))
  found.retain(
    (_, it) => person_of(db, it.subject) == other or person_of(db, it.candidate) == other
  )
  found
}

// A party, and all those that a chain of confirmed matches leads to.
pub fn confirmed_group(db: State, start: Mention) -> List<Mention> {
  var group = List<Mention>(), to_visit: List<Mention> = [start]
  while to_visit.pop() is some(mention) {
    if group.has(mention) { continue }
    group.push(mention)
    for saved in db.matches.all_with_key(it => it.mention, mention.key()).values() {
      if saved.verdict is :same { to_visit.extend([saved.subject, saved.candidate]) }
    }
  }

  group
}

// The parties in any case who might be this one, the likeliest and then the newest first.
pub fn lookalikes(db: State, party: Party) -> List<Mention> {
  var found = List<Mention>()
  for (case_number, case) in db.cases.get_all(cases_to_compare(db, party.name)) {
    for side in Side.all {
      if likeness.may_be_same(party, case.party(side)) { found.push(Mention { case_number, side }) }
    }
  }

  found.sorted_by(mention => Int(likeness.compare(party, party_of(db, mention)).strength))
}

// The numbers of the cases that share a key with this name, each once and the newest first.
fn cases_to_compare(db: State, name: Str) -> List<Int> {
  var numbers =
    spelling.name_keys(name).flat_map(key => db.cases.all_with_key(it => it.name, key).keys())
  numbers.sort()
  numbers.dedup()
  numbers.reversed()
}

// Adds one match for each person whom `subject` resembles, and hasn't yet been compared with.
pub fn suggest_matches(edit db: State, edit tx: Tx, subject: Mention) {
  for candidate in new_candidates(db, subject) {
    db.matches.insert(tx.new_id(), Match { subject, candidate })
  }
}

fn new_candidates(db: State, subject: Mention) -> List<Mention> {
  var compared = compared_with(db, person_of(db, subject)), candidates = List<Mention>()
  for other in lookalikes(db, party_of(db, subject)) {
    if other.case_number != subject.case_number and compared.add(person_of(db, other)) {
      candidates.push(other)
    }
  }

  candidates
}

// This person, and everyone who shares a match with them.
pub fn compared_with(db: State, person: Str) -> Set<Text> {
  var people = Set<Text>()
  _ = people.add(person)
  for _, found in matches_of(db, person) {
    _ = people.add(person_of(db, found.subject))
    _ = people.add(person_of(db, found.candidate))
  }

  people
}
