// Divides a person who has lost a confirmed match, and so may no longer be one person.
import server/backend { Tx }
import ./case { Match, Mention }
import ./identity { matches_at, mentions_of, person_if_any, person_of }
import ./on_file {
  are_confirmed, is_alone, is_confirmed, is_person, joins_nobody, only_people_change, person_at,
}
import ./state { State }

// Divides a person into the groups that the confirmations that were given still hold together.
pub fn split(edit db: State, edit tx: Tx, person: Str) {
  claim identical(db.matches, old db.matches)
  claim if succeeds { only_people_change(old db, db) }
  claim if succeeds {
    joins_nobody(old db, db) and every mention: Mention {
      if is_person(old db, mention, person) and not is_confirmed(old db, mention) {
        is_alone(db, mention)
      }
    }
  }

  claim if succeeds {
    every it: Mention {
      is_person(old db, it, person) or person_at(db, it) == person_at(old db, it)
    }
  }

  mentions = mentions_of(db, person)
  for done, mention in mentions {
    invariant only_people_change(old db, db)
    invariant every it in mentions[..done] { not is_person(db, it, person) }
    invariant joins_nobody(old db, db)
    invariant every it: Mention {
      is_person(old db, it, person) or person_at(db, it) == person_at(old db, it)
    }

    invariant every it in mentions {
      is_confirmed(old db, it) or is_person(db, it, person) or is_alone(db, it)
    }

    if person_of(db, mention) != person { continue }
    identity.make_one_person(
      edit db,
      group_by_given_links(db, mention),
      identity.new_person(db, edit tx),
    )
  }
}

// A given link is a confirmation that a coordinator gave, and not one that only followed. This
// returns a party, and all those whom a chain of such links makes the same person.
pub fn group_by_given_links(db: State, start: Mention) -> List<Mention> {
  claim result.has(start)
  claim every id: Text {
    if db.matches.row(id) is some(saved) and is_given_link(db, saved) {
      result.has(saved.subject) == result.has(saved.candidate)
    }
  }

  claim every member in result { goes_with(db, start, member) }

  var group = List<Mention>(), to_visit: List<Mention> = [start]
  while to_visit.pop() is some(mention) {
    invariant group.has(start) or to_visit.has(start)
    invariant every it in to_visit { goes_with(db, start, it) }
    invariant every it in group {
      every other: Mention {
        if have_given_link(db, it, other) { group.has(other) or to_visit.has(other) }
      }
    }

    if group.has(mention) { continue }
    group.push(mention)
    to_visit.extend(given_links_at(db, mention))
  }

  group
}

// Both parties of each confirmation that was given about this one.
fn given_links_at(db: State, mention: Mention) -> List<Mention> {
  claim every other in result {
    are_confirmed(db, mention, other) and person_at(db, other) == person_at(db, mention)
  }

  claim every other: Mention {
    if have_given_link(db, mention, other) { result.has(other) }
  }

  confirmed = matches_at(db, mention).filter(((_, saved)) => {
    saved.verdict is :same
      and (saved.is_given or history_shows_given(db, saved))
      and person_if_any(db, saved.subject) == person_if_any(db, saved.candidate)
  })

  confirmed.flat_map(row => [row.1.subject, row.1.candidate])
}

// Whether a confirmation that isn't marked `is_given` was given all the same, under a release that
// had no such mark. Each that was given got a line, and another when it was sent back. Those name
// only the other case, so they have to account for every confirmed match between the two.
// Dismissals could go back with no line, so this can't tell those.
//
// A match doesn't say which release saved it, so this is also asked about today's confirmations
// that only followed. That's safe, since one of those adds a confirmed match and no line, and so
// the lines fall short.
fn history_shows_given(db: State, saved: Match) -> Bool {
  (number, other) = (saved.subject.case_number, saved.candidate.case_number)
  var standing = 0
  for event in db.history.all().under(number).values() {
    if event.what == :match_confirmed(other) { standing += 1 }
    may_undo_one = event.what == :match_reopened(other) and event.undone != :different
    if may_undo_one and standing > 0 { standing -= 1 }
  }

  standing > 0
    and standing >= db.matches.all_by(it => it.mention).under(number).values().count(it => {
      it.verdict is :same and (it.subject.case_number == other or it.candidate.case_number == other)
    })
}

// ## Words for the claims above

spec fn is_given_link(db: State, saved: Match) -> Bool {
  saved.is_given
    and saved.verdict is :same
    and person_at(db, saved.subject) == person_at(db, saved.candidate)
}

spec fn have_given_link(db: State, one: Mention, other: Mention) -> Bool {
  any id: Text {
    db.matches.row(id) is some(saved)
      and is_given_link(db, saved)
      and saved.names(one)
      and saved.names(other)
  }
}

spec fn goes_with(db: State, start: Mention, member: Mention) -> Bool {
  member == start
    or (is_confirmed(db, start)
      and is_confirmed(db, member)
      and person_at(db, member) == person_at(db, start))
}
