// Searches the parties on file for those who might be a given one, and puts them up for review.
import server/backend { Tx }
import ../share/terms { Party }
import ./case { Match, Mention }
import ./identity { compared_with, party_of, person_of }
import ./likeness
import ./names
import ./on_file {
  agrees, are_compared, are_namesakes, is_person, is_searched_for, only_suggests,
  overlooks_nobody_new, party_at, person_at, resembles, share_a_match,
}
import ./state { State }

// The parties in any case who might be this one, the likeliest and then the newest first.
pub fn lookalikes(db: State, party: Party) -> List<Mention> {
  // The index misses nobody whom a comparison with every party on file would find.
  claim every mention: Mention {
    if resembles(db, party, mention) { result.has(mention) }
  }

  numbers = cases_to_compare(db, party.name)

  var found = List<Mention>()
  for done, number in numbers {
    invariant every it: Mention {
      if resembles(db, party, it) and numbers[..done].has(it.case_number) { found.has(it) }
    }

    found.extend(lookalikes_in(db, party, number))
  }

  found.sorted_by(mention => Int(likeness.compare(party, party_of(db, mention)).strength))
}

fn lookalikes_in(db: State, party: Party, case_number: Int) -> List<Mention> {
  claim every it: Mention {
    if it.case_number == case_number and resembles(db, party, it) { result.has(it) }
  }

  case = db.cases.get(case_number) else panic("no case is ever deleted")
  places =
    case.places().filter(it => case.party(it) is some(other) and likeness.may_be_same(party, other))
  prove every it: Mention {
    if it.case_number == case_number and resembles(db, party, it) { places.has(it.place) }
  }

  places.map(place => Mention { case_number, place })
}

// The numbers of the cases that share a key with this name, each once and the newest first.
fn cases_to_compare(db: State, name: Str) -> List<Int> {
  claim every it: Mention {
    if party_at(db, it) is some(party) and names.share_a_key(name, party.name) {
      result.has(it.case_number)
    }
  }

  keys = names.keys_of(name)
  var numbers = List<Int>()
  for done, key in keys {
    invariant every it in keys[..done] {
      every number: Int {
        if has_key(db, number, it) { numbers.has(number) }
      }
    }

    numbers.extend(cases_with_key(db, key))
  }

  prove every it: Mention {
    every key in keys {
      if party_at(db, it) is some(party) and names.has_key(party.name, key) {
        has_key(db, it.case_number, key)
      }
    }
  }

  prove every it: Mention {
    if party_at(db, it) is some(party) and names.share_a_key(name, party.name) {
      numbers.has(it.case_number)
    }
  }

  spec all = numbers
  numbers.sort()
  numbers.dedup()
  prove every number in all { numbers.has(number) }
  prove every number in all { numbers.reversed().has(number) }
  numbers.reversed()
}

spec fn has_key(db: State, number: Int, key: Str) -> Bool {
  db.cases.row(number) is some(case) and case.has_name_key(key)
}

fn cases_with_key(db: State, key: Str) -> List<Int> {
  claim every number: Int {
    if has_key(db, number, key) { result.has(number) }
  }

  db.cases.all_with_key(it => it.name, key).keys()
}

pub fn suggest_for_each(edit db: State, edit tx: Tx, subjects: [Mention]) {
  claim identical(db.cases, old db.cases) and only_suggests(old db, db)
  claim every it in subjects { is_searched_for(db, it) }

  var searched = List<Mention>()
  for done, subject in subjects {
    invariant every it in searched { is_searched_for(db, it) }
    invariant every it in subjects[..done] { is_searched_for(db, it) }

    // A bank may be in hundreds of cases, and each search would go through all of them.
    if is_covered(db, searched, subject) { continue }
    suggest_matches(edit db, edit tx, subject)
    searched.push(subject)
  }
}

// Whether the searches for `searched` leave nobody to find for `subject`.
fn is_covered(db: State, searched: [Mention], subject: Mention) -> Bool {
  claim if result and every it in searched { is_searched_for(db, it) } {
    is_searched_for(db, subject)
  }

  twins = searched.filter(it => are_twins(db, it, subject))
  first = twins.first() else return false
  prove every it in twins { searched.has(it) and are_twins(db, it, subject) }

  // A search leaves out its own case, where any namesake is only found from a second one.
  twins.any(it => it.case_number != first.case_number) or not has_namesake_in_case(db, first)
}

// Whether they're one person, described in the same words.
fn are_twins(db: State, one: Mention, other: Mention) -> Bool {
  first = db.cases.get(one.case_number) else return false
  second = db.cases.get(other.case_number) else return false
  first.party(one.place) == second.party(other.place)
    and first.person(one.place) == second.person(other.place)
}

fn has_namesake_in_case(db: State, mention: Mention) -> Bool {
  claim result
    or (party_at(db, mention) is some(party) and every it: Mention {
      if it.case_number == mention.case_number and resembles(db, party, it) { it == mention }
    })

  lookalikes_in(db, party_of(db, mention), mention.case_number).any(it => it != mention)
}

// Adds one match for each person whom `subject` resembles, and hasn't yet been compared with.
fn suggest_matches(edit db: State, edit tx: Tx, subject: Mention) {
  claim identical(db.cases, old db.cases)
  claim only_suggests(old db, db)
  claim is_searched_for(db, subject)
  claim overlooks_nobody_new(old db, db)

  candidates = new_candidates(db, subject)
  for done, candidate in candidates {
    invariant every it in candidates[..done] {
      any id: Text { db.matches.row(id) == Match { subject, candidate: it } }
    }

    db.matches.insert(tx.new_id(), Match { subject, candidate })
  }
}

fn new_candidates(db: State, subject: Mention) -> List<Mention> {
  claim every it in result { agrees(db, Match { subject, candidate: it }) }
  claim every other: Mention {
    if are_namesakes(db, subject, other) {
      are_compared(db, subject, other)
        or any it in result { person_at(db, it) == person_at(db, other) }
    }
  }

  person = person_of(db, subject)
  var compared = compared_with(db, person), candidates = List<Mention>()
  others = lookalikes(db, party_of(db, subject))
  for done, other in others {
    invariant compared.has(person)
    invariant every it in candidates { agrees(db, Match { subject, candidate: it }) }
    invariant every id in compared {
      id == person
        or share_a_match(db, person, id)
        or any it in candidates { is_person(db, it, id) }
    }

    invariant every it in others[..done] {
      it.case_number == subject.case_number or (person_at(db, it) is some(id) and compared.has(id))
    }

    if other.case_number != subject.case_number and compared.add(person_of(db, other)) {
      candidates.push(other)
    }
  }

  prove every it: Mention {
    if are_namesakes(db, subject, it) { person_at(db, it) is some(id) and compared.has(id) }
  }

  candidates
}
