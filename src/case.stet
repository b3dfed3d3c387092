// Cases, and the matches between their parties, as they're saved.
part earlier_rows

import server/store
import ../share/terms {
  Absence, NoteText, Opponent, Outcome, Party, Phone, Question, Side, Topic, caller_place,
}
import ./districts
import ./names

pub type Stage = waiting | open(adviser: Text) | closed(adviser: Text, outcome: Outcome) | canceled

// A removed party keeps their place, so that their matches can't pass to another.
pub data Opposing { party: Party, person: Text, is_removed: Bool = false }

// Two parties are the same person exactly when they have the same id.
pub data Case {
  caller: Party,
  caller_id: Text,
  opposing: List<Opposing>,  // The first is at place 1.
  absence: Absence? = none,
  topic: Topic,
  recorded_by: Text,
  recorded_at: Moment,
  stage: Stage = :waiting,
  taken_by: List<Text> = [],     // Every adviser who has ever held it.
  handled_by: List<Text> = [],   // Everyone who has corrected it, or decided a match about it.
  is_open_to_all: Bool = false,  // even if its caller has an adviser
  passed_by: Text? = none,       // Who passed it to its latest holder, unless they took it.
} where opposing.all(it => it.person != caller_id)

// Whether a party was ever entered at this place.
pub fn Case.has_place(self, place: Int) -> Bool { caller_place <= place <= @opposing.size }

// This and the methods below leave out any party who has been removed.
pub fn Case.party(self, place: Int) -> Party? {
  if place == caller_place { return @caller }
  if @has_opponent_at(place) { @opposing[place - 1].party } else { none }
}

pub fn Case.person(self, place: Int) -> Text? {
  if place == caller_place { return @caller_id }
  if @has_opponent_at(place) { @opposing[place - 1].person } else { none }
}

fn Case.has_opponent_at(self, place: Int) -> Bool {
  1 <= place <= @opposing.size and not @opposing[place - 1].is_removed
}

// The places of all of its parties, the caller's first.
pub fn Case.places(self) -> List<Int> {
  claim every place: Int { result.has(place) == (@person(place) is not none) }

  List
    .filled_by(@opposing.size + 1, place => place)
    .filter(place => place == caller_place or @has_opponent_at(place))
}

pub fn Case.parties(self) -> List<Party> { @places().filter_map(place => @party(place)) }

pub fn Case.opponents(self) -> List<Opponent> {
  places = @places().filter(place => place != caller_place)
  places.filter_map(place => Opponent { place, party: try @party(place) })
}

pub fn Case.opponent_ids(self) -> List<Text> {
  claim every person: Text { result.has(person) == @is_against(person) }

  var people = List<Text>()
  for place in 1..=@opposing.size {
    invariant every it: Text {
      people.has(it) == any earlier in 1..place { @person(earlier) == it }
    }

    if @person(place) is some(person) { people.push(person) }
  }

  people
}

pub fn Case.is_against(self, person: Str) -> Bool {
  any place in 1..=@opposing.size { @person(place) == person }
}

// The code and the claims about conflicts share those methods, so this ties them to what's saved.
pub proof fn every_opposing_party_counts(case: Case, person: Text) {
  claim every i in 0..case.opposing.size {
    if case.opposing[i].is_removed {
      case.party(i + 1) is none and case.person(i + 1) is none
    } else {
      case.party(i + 1) == case.opposing[i].party and case.person(i + 1) == case.opposing[i].person
    }
  }

  claim case.is_against(person)
    == any it in case.opposing { not it.is_removed and it.person == person }
}

pub spec fn Case.has_name_key(self, key: Str) -> Bool {
  any place: Int {
    @party(place) is some(party) and names.has_key(party.name, key)
  }
}

pub fn Case.holder(self) -> Text? {
  match @stage {
    :open(adviser) | :closed(adviser, _) => adviser
    :waiting | :canceled => none
  }
}

// Whoever works on a call at the desk hears it too, and may become an adviser later.
pub fn Case.was_heard_by(self, user_id: Str) -> Bool {
  @recorded_by == user_id or @handled_by.has(user_id) or @taken_by.has(user_id)
}

pub fn Case.add_handler(edit self, user_id: Str) {
  if not @handled_by.has(user_id) { @handled_by.push(user_id) }
}

pub data CaseIndexes {
  name: store.Index<Text>,
  district: store.Index<Text>,
  caller: store.Index<Text>,
  opponent: store.Index<Text>,
  waiting: store.Index<Int>,
  open: store.Index<Text>,
}

pub CaseIndexes is store.Indexes<Int, Case> {
  fn add_keys(edit self, number: Int, case: Case) {
    add_names(edit @name, case)
    add_districts(edit @district, case)
    @caller.add(case.caller_id)
    add_opponents(edit @opponent, case)
    if case.stage is :waiting { @waiting.add(number) }
    if case.stage is :open(adviser) { @open.add(adviser) }
  }
}

// With these loops in `add_keys` itself, proofs couldn't tell which keys the other indexes have.
fn add_names(edit index: store.Index<Text>, case: Case) {
  claim every key: Text {
    if case.has_name_key(key) { index.has(key) }
  }

  places = case.places()
  for done, place in places {
    invariant every it in places[..done] {
      every key: Text {
        if case.party(it) is some(party) and names.has_key(party.name, key) { index.has(key) }
      }
    }

    if case.party(place) is some(party) { add_name(edit index, party.name) }
  }
}

fn add_districts(edit index: store.Index<Text>, case: Case) {
  for party in case.parties() { index.add(districts.key_of(party.district)) }
}

fn add_opponents(edit index: store.Index<Text>, case: Case) {
  claim every person: Text {
    index.has(person) == ((old index).has(person) or case.is_against(person))
  }

  people = case.opponent_ids()
  for done, person in people {
    invariant every it: Text {
      index.has(it) == ((old index).has(it) or people[..done].has(it))
    }

    index.add(person)
  }
}

fn add_name(edit index: store.Index<Text>, name: Str) {
  claim every key: Text {
    if (old index).has(key) or names.has_key(name, key) { index.has(key) }
  }

  keys = names.keys_of(name)
  for done, key in keys {
    invariant every it: Text {
      if (old index).has(it) or keys[..done].has(it) { index.has(it) }
    }

    index.add(key)
  }
}

// What the caller said, and how to call them back. Whoever reads this has heard from their side.
pub data Inquiry { question: Question, phone: Phone }

pub data Note { text: NoteText, written_at: Moment }

// One party of one case.
pub data Mention { case_number: Int, place: Int }

pub fn Mention.key(self) -> (Int, Int) { (@case_number, @place) }

// A match lapses if one of its parties is removed before it has been reviewed.
pub type Verdict = unreviewed | same | different | lapsed

// `candidate` is a party who was found to resemble `subject`.
pub data Match {
  subject: Mention,
  candidate: Mention,
  verdict: Verdict = :unreviewed,
  // Whether a coordinator gave the verdict on this very match. It's false if that only followed
  // from another, or if an earlier release saved it.
  is_given: Bool = false,
}

pub fn Match.reopened(self) -> Match { Match { ..self, verdict: :unreviewed, is_given: false } }

pub fn Match.names(self, mention: Mention) -> Bool { @subject == mention or @candidate == mention }

pub data MatchIndexes { mention: store.Index<(Int, Int)>, unreviewed: store.Index<Int> }

pub MatchIndexes is store.Indexes<Text, Match> {
  fn add_keys(edit self, _id: Text, saved: Match) {
    @mention.add(saved.subject.key())
    @mention.add(saved.candidate.key())
    if saved.verdict is :unreviewed { @unreviewed.add(saved.subject.case_number) }
  }
}

pub type Happening =
  | recorded
  | corrected
  | match_confirmed(other_case: Int)
  | match_dismissed(other_case: Int)
  | match_reopened(other_case: Int)
  | opened_to_all
  | taken
  | handed_back
  | adviser_left
  | conflict_found
  | closed
  | canceled
  | opponent_added(Party)
  | opponent_removed(Party)
  | match_lapsed(other_case: Int)
  | passed(colleague_id: Text)

// A party as they were before a correction. They're shown in the history, and aren't matched.
pub data FormerParty { side: Side, party: Party }

pub data Event {
  what: Happening,
  user_id: Text,
  at: Moment,
  replaced: List<FormerParty> = [],
  undone: Verdict? = none,  // What a match that's sent back had been. Earlier releases didn't say.
}
