// Cases, and the matches between their parties, as they're saved.
import server/store
import ../share/terms { NoteText, Outcome, Party, Phone, Question, Side, Topic }
import ./spelling

pub type Stage = waiting | open(adviser: Text) | closed(adviser: Text, outcome: Outcome) | canceled

// Two parties are the same person exactly when they have the same id.
pub data Case {
  caller: Party,
  opponent: Party,
  caller_id: Text,
  opponent_id: Text,
  topic: Topic,
  recorded_by: Text,
  recorded_at: Moment,
  stage: Stage = :waiting,
  taken_by: List<Text> = [],     // Every adviser who has ever held it.
  handled_by: List<Text> = [],   // Everyone who has corrected it, or decided a match about it.
  is_open_to_all: Bool = false,  // even if its caller has an adviser
} where caller_id != opponent_id

pub fn Case.party(self, side: Side) -> Party {
  if side is :caller { @caller } else { @opponent }
}

pub fn Case.person(self, side: Side) -> Text {
  if side is :caller { @caller_id } else { @opponent_id }
}

pub fn Case.holder(self) -> Text? {
  match @stage {
    :open(adviser) | :closed(adviser, _) => adviser
    :waiting | :canceled => none
  }
}

// Whoever works on a call at the desk hears it too, and may become an adviser later.
pub fn Case.was_heard_by(self, user_id: Str) -> Bool {
  @recorded_by == user_id or @handled_by.has(user_id) or @taken_by.has(user_id)
}

pub fn Case.add_handler(edit self, user_id: Str) {
  if not @handled_by.has(user_id) { @handled_by.push(user_id) }
}

pub data CaseIndexes {
  name: store.Index<Text>,
  district: store.Index<Text>,
  caller: store.Index<Text>,
  opponent: store.Index<Text>,
  waiting: store.Index<Int>,
  open: store.Index<Text>,
}

pub CaseIndexes is store.Indexes<Int, Case> {
  fn add_keys(edit self, number: Int, case: Case) {
    add_name(edit @name, case.caller.name)
    add_name(edit @name, case.opponent.name)
    @district.add(spelling.district_key(case.caller.district))
    @district.add(spelling.district_key(case.opponent.district))
    @caller.add(case.caller_id)
    @opponent.add(case.opponent_id)
    if case.stage is :waiting { @waiting.add(number) }
    if case.stage is :open(adviser) { @open.add(adviser) }
  }
}

// With this loop in `add_keys` itself, proofs couldn't tell which keys the other indexes have.
fn add_name(edit index: store.Index<Text>, name: Str) {
  claim every key: Text {
    if (old index).has(key) or spelling.has_key(name, key) { index.has(key) }
  }

  keys = spelling.name_keys(name)
  for done, key in keys {
    invariant every it: Text {
      if (old index).has(it) or keys[..done].has(it) { index.has(it) }
    }

    index.add(key)
  }
}

// What the caller said, and how to call them back. Whoever reads this has heard from their side.
pub data Inquiry { question: Question, phone: Phone }

pub data Note { text: NoteText, written_at: Moment }

// One side of one case.
pub data Mention { case_number: Int, side: Side }

pub fn Mention.key(self) -> (Int, Int) { (@case_number, Int(@side)) }

pub type Verdict = unreviewed | same | different

// `candidate` is a party who was found to resemble `subject`.
pub data Match { subject: Mention, candidate: Mention, verdict: Verdict = :unreviewed }

pub fn Match.names(self, mention: Mention) -> Bool { @subject == mention or @candidate == mention }

pub data MatchIndexes { mention: store.Index<(Int, Int)>, unreviewed: store.Index<Int> }

pub MatchIndexes is store.Indexes<Text, Match> {
  fn add_keys(edit self, _id: Text, saved: Match) {
    @mention.add(saved.subject.key())
    @mention.add(saved.candidate.key())
    if saved.verdict is :unreviewed { @unreviewed.add(saved.subject.case_number) }
  }
}

pub type Happening =
  | recorded
  | corrected
  | match_confirmed(other_case: Int)
  | match_dismissed(other_case: Int)
  | match_reopened(other_case: Int)
  | opened_to_all
  | taken
  | handed_back
  | adviser_left
  | conflict_found
  | closed
  | canceled

// A party as they were before a correction. They're shown in the history, and aren't matched.
pub data FormerParty { side: Side, party: Party }

pub data Event { what: Happening, user_id: Text, at: Moment, replaced: List<FormerParty> = [] }
