// Possible matches, which a coordinator reviews.
import calls { Seen }
import server/backend { Tx, User }
import ../share/terms { Absence, Party, caller_place }
import ./access
import ./case { Match, Mention, Verdict }
import ./identity
import ./likeness { Likeness }
import ./on_file
import ./reopening
import ./state { State }
import ./verdicts

// A party, with as much of their case as helps to recognize them.
pub data Appearance {
  case_number: Int,
  place: Int,
  party: Party,
  is_removed: Bool,
  against: List<Party>,  // A caller's opponents, or an opposing party's caller.
  absence: Absence?,
  question: Text,
}

pub data Pair { key id: Text, verdict: Verdict, subject: Appearance, candidate: Appearance }

// The lists have the other cases that each of the two is already known to be in.
pub data Review {
  pair: Pair,
  likeness: Likeness,
  opponents_are_alike: Bool,
  was_dismissed_before: Bool,
  subject_cases: List<Int>,
  candidate_cases: List<Int>,
}

const max_reviews_shown = 100

// The oldest unreviewed matches.
export query to_review(user: User, db: State) -> List<Review> {
  access.permit(user, :coordinate)
  oldest = db.matches.all_by(it => it.unreviewed).limit(max_reviews_shown)
  oldest.map(row => review(db, user, row.key(), row.value()))
}

export query count_to_review(user: User, db: State) -> Int {
  access.permit(user, :coordinate)
  db.matches.all_by(it => it.unreviewed).count()
}

// A case's own matches, and any others that are holding it up.
export query of_case(user: User, db: State, number: Int) -> List<Review> {
  case = access.desk_case(db, user, number)
  var reviews = Map<Text, Review>()
  for place in caller_place..=case.opposing.size {
    mention = Mention { case_number: number, place }
    if case.person(place) is some(person) {
      for id, found in identity.matches_of(db, person) {
        if found.verdict is :unreviewed or found.names(mention) {
          reviews[id] = review(db, user, id, found)
        }
      }
    } else {
      for (id, found) in identity.matches_at(db, mention) {
        reviews[id] = review(db, user, id, found)
      }
    }
  }

  reviews.values()
}

export mutation add(
  user: User,
  edit db: State,
  edit tx: Tx,
  number: Int,
  place: Int,
  other_number: Int,
  other_place: Int,
) {
  access.permit(user, :coordinate)
  person = access.desk_case(db, user, number).person(place) else fail no_such_party()
  other = access.desk_case(db, user, other_number).person(other_place) else fail no_such_party()
  if number == other_number { fail calls.invalid("Choose someone from another case.") }
  if identity.compared_with(db, person).has(other) {
    fail calls.invalid("Those two already have a match, in this case or in another of theirs.")
  }

  db.matches.insert(tx.new_id(), Match {
    subject: Mention { case_number: number, place },
    candidate: Mention { case_number: other_number, place: other_place },
  })

  proof on_file.searching_again_is_enough(old db, db)
}

fn no_such_party() -> calls.CallError { calls.invalid("That party isn't in the case.") }

// Returns the cases that have lost their adviser as a result.
export mutation confirm(user: User, edit db: State, edit tx: Tx, seen: Seen<Review>) -> List<Int> {
  saved = undecided(db, user, seen)
  verdicts.confirm(edit db, edit tx, saved)
}

export mutation dismiss(user: User, edit db: State, edit tx: Tx, seen: Seen<Review>) {
  saved = undecided(db, user, seen)
  verdicts.dismiss(edit db, edit tx, saved)
}

export mutation reopen(user: User, edit db: State, edit tx: Tx, seen: Seen<Pair>) {
  saved = access.match_to_decide(db, user, seen.value.id)
  if saved.verdict is :unreviewed { return }
  seen.check_unchanged(review(db, user, seen.value.id, saved).pair)
  reopening.reopen(edit db, edit tx, saved)
}

// Either verdict covers every case that the two are in, so this checks that those were shown too.
fn undecided(db: State, user: User, seen: Seen<Review>) -> Match {
  id = seen.value.pair.id
  saved = access.match_to_decide(db, user, id)
  if saved.verdict is not :unreviewed { fail calls.invalid("That match has already been decided.") }
  seen.check_unchanged(review(db, user, id, saved))
  saved
}

fn review(db: State, user: User, id: Str, saved: Match) -> Review {
  (subject, candidate) =
    (appearance(db, user, saved.subject), appearance(db, user, saved.candidate))
  Review {
    likeness: likeness.compare(subject.party, candidate.party),
    opponents_are_alike: subject.against.any(
      one => candidate.against.any(other => likeness.may_be_same(one, other))
    ),
    was_dismissed_before: saved.verdict is :unreviewed
      and identity.matches_like(db, saved).any((_, it) => it.verdict is :different),
    subject_cases: other_cases(db, saved, saved.subject),
    candidate_cases: other_cases(db, saved, saved.candidate),
    pair: Pair { id, verdict: saved.verdict, subject, candidate },
  }
}

fn appearance(db: State, user: User, mention: Mention) -> Appearance {
  (case, is_caller) = (identity.case_of(db, mention), mention.place == caller_place)
  Appearance {
    case_number: mention.case_number,
    place: mention.place,
    party: if is_caller { case.caller } else { case.opposing[mention.place - 1].party },
    is_removed: case.party(mention.place) is none,
    against: if is_caller { case.opponents().map(it => it.party) } else { [case.caller] },
    absence: case.absence,
    question: access.inquiry(db, user, mention.case_number)?.question else "",
  }
}

fn other_cases(db: State, saved: Match, mention: Mention) -> List<Int> {
  all = identity.mentions_of(db, identity.person_if_any(db, mention) else return [])
  all.filter(other => not saved.names(other)).map(other => other.case_number)
}
