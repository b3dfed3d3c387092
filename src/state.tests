// These tests break each rule on purpose. The mutations never do, so nothing else would notice if a
// rule were weakened or removed.
import ../share/terms { Absence, Party, Side }
import ./case { Mention, Opposing, Stage, Verdict }

fn dispute(caller: Str, opponent: Str) -> Case {
  Case {
    caller: Party { name: caller },
    caller_id: caller,
    opposing: [Opposing { party: Party { name: opponent }, person: opponent }],
    topic: :land,
    recorded_by: "hoa",
    recorded_at: Moment.epoch(),
  }
}

// Cases 1 and 2 share an unreviewed match. Cases 3, 4 and 5 all oppose each other, and Mai has 3.
// Its caller has come back in case 6. Mai has closed case 8, and case 9 was canceled. Vy has
// corrected case 5.
fn sample_state() -> State {
  var sample = State {}
  sample.cases.insert(1, dispute("Lan", "Hùng"))
  sample.cases.insert(2, dispute("Hung", "Tâm"))
  sample.matches.insert("m", hung_match(:unreviewed))
  sample.cases.insert(3, taken(dispute("Bình", "Cúc"), "mai"))
  sample.cases.insert(4, dispute("Cúc", "Dũng"))
  sample.cases.insert(5, Case { ..dispute("Dũng", "Bình"), handled_by: ["vy"] })
  sample.cases.insert(6, dispute("Bình", "Em"))
  sample.cases.insert(8, Case {
    ..taken(dispute("Hà", "Khoa"), "mai"),
    stage: :closed("mai", :advised),
  })

  sample.cases.insert(9, Case { ..dispute("Linh", "Nam"), stage: :canceled })
  for number in [3, 4] {
    sample.inquiries.insert(number, inquiry("Whose land is it?"))
  }

  for adviser in ["mai", "son"] { sample.advisers.insert(adviser, Moment.epoch()) }
  sample.notes.insert((3, "a"), note_by("mai"))
  sample.history.insert((3, "a"), Event { what: :taken, user_id: "mai", at: Moment.epoch() })
  sample
}

fn inquiry(question: Str) -> Private<Inquiry> { Private("hoa", Inquiry { question, phone: "" }) }

fn taken(case: Case, adviser: Str) -> Case {
  taken_by = case.taken_by + [Text(adviser)]
  Case { ..case, stage: :open(adviser), taken_by, passed_by: case.holder() }
}

fn give(edit db: State, number: Int, adviser: Str) {
  db.cases.put(number, taken(db.cases.get(number) else panic("it's in the sample"), adviser))
}

fn hung_match(verdict: Verdict) -> Match {
  Match {
    subject: Mention { case_number: 2, place: 0 },
    candidate: Mention { case_number: 1, place: 1 },
    verdict,
  }
}

// Returns the name of the first rule that this user's edit of `before` breaks, if any.
fn broken_rule_in(before: State, user_id: Str, role: Role, make_edit: fn(edit State)) -> Text? {
  var after = copy before, tx = saved_state.fake_tx(user_id, Moment.epoch(), role.rank())
  make_edit(edit after)
  saved_state.run_rules(before, after, edit tx)
  tx.broken_rule.map(rule => "{rule.text()}")
}

fn broken_rule(user_id: Str, role: Role = :adviser, make_edit: fn(edit State)) -> Text? {
  broken_rule_in(sample_state(), user_id, role, make_edit)
}

// No rule sees what `prepare` does.
fn sample_with(prepare: fn(edit State)) -> State {
  var sample = sample_state()
  prepare(edit sample)
  sample
}

// ## Cases

fn set_stage(edit db: State, number: Int, stage: Stage) {
  _ = db.cases.update(number, case => { case.stage = stage })
}

test "no case is deleted, or forgets who has heard it" {
  rule = "no case is deleted, or forgets who has heard it"
  expect broken_rule("mai", db => db.cases.remove(4)) == rule
  expect broken_rule("mai", db => db.cases.put(3, dispute("Bình", "Cúc"))) == rule
  expect broken_rule("mai", db => db.cases.put(5, dispute("Dũng", "Bình"))) == rule
}

test "closing and canceling are final" {
  rule = "closing and canceling are final"
  stage = each(Stage.waiting, Stage.open("mai"), Stage.closed("mai", :referred))
  expect broken_rule("mai", each(Role.all), db => set_stage(edit db, each(8, 9), stage)) == rule
}

test "only its holder closes a case, or the desk cancels it in the queue" {
  rule = "only its holder closes a case, or the desk cancels it in the queue"
  closed = Stage.closed("mai", :advised)
  expect broken_rule("mai", db => set_stage(edit db, 3, closed)) is none
  expect broken_rule("mai", db => set_stage(edit db, 6, closed)) == rule
  expect broken_rule("ha", :coordinator, db => set_stage(edit db, 3, closed)) == rule
  expect broken_rule("hoa", :intake, db => set_stage(edit db, 4, :canceled)) is none
  expect broken_rule("hoa", :intake, db => set_stage(edit db, 3, :canceled)) == rule
  expect broken_rule("mai", db => set_stage(edit db, 4, :canceled)) == rule
}

test "only a coordinator opens a case to everyone" {
  (number, opened) = (each(6, 7), Case { ..dispute("Bình", "Em"), is_open_to_all: true })
  expect broken_rule("hoa", :coordinator, db => db.cases.put(number, opened)) is none
  expect broken_rule("hoa", each(Role.intake, Role.adviser), db => db.cases.put(number, opened))
    == "only a coordinator opens a case to everyone"
}

// ## A call's parties, and its other details

type Detail = caller | opponent | topic | inquiry

fn handle(edit db: State, numbers: [Int], user_id: Str) {
  for number in numbers {
    _ = db.cases.update(number, case => { case.handled_by.push(user_id) })
  }
}

fn correct(edit db: State, number: Int, detail: Detail, user_id: Str) {
  handle(edit db, [number], user_id)
  was = db.cases.get(number) else panic("it's in the sample")
  db.history.insert((number, "b"), Event {
    what: :corrected,
    user_id,
    at: Moment.epoch(),
    replaced: was.places()
      .filter_map(place => FormerParty { side: side_at(place), party: try was.party(place) }),
  })

  match detail {
    :caller => _ = db.cases.update(number, case => { case.caller.birth_year = 1975 })
    :opponent => _ = db.cases.update(number, case => { case.opposing[0].party.name = "Oanh" })
    :topic => _ = db.cases.update(number, case => { case.topic = :debt })
    :inquiry => db.inquiries.put(number, inquiry("Who pays?"))
  }
}

const details_rule =
  "only the desk sets a call's details, and only a coordinator once it's been heard"

test "only the desk sets a call's details, and only a coordinator once it's been heard" {
  (heard, unheard, detail) = (3, 4, each(Detail.all))
  expect broken_rule("hoa", :intake, db => correct(edit db, unheard, detail, "hoa")) is none
  expect broken_rule("ha", :coordinator, db => correct(edit db, heard, detail, "ha")) is none
  expect broken_rule("hoa", :intake, db => correct(edit db, heard, detail, "hoa")) == details_rule
  expect broken_rule("mai", db => correct(edit db, each(heard, unheard), detail, "mai"))
    == details_rule
}

fn add_party(edit db: State, number: Int, user_id: Str) {
  party = Party { name: "Phúc" }
  handle(edit db, [number], user_id)
  _ = db.cases.update(number, case => case.opposing.push(Opposing { party, person: "Phúc" }))
  db.history.insert((number, "c"), Event {
    what: :opponent_added(party),
    user_id,
    at: Moment.epoch(),
  })
}

test "the holder of an open case may add an opposing party to it, and change nothing else" {
  expect broken_rule("mai", db => add_party(edit db, 3, "mai")) is none
  expect broken_rule("mai", db => add_party(edit db, each(4, 8), "mai")) == details_rule
  expect broken_rule("son", db => add_party(edit db, 3, "son")) == details_rule
  expect broken_rule("mai", db => {
    add_party(edit db, 3, "mai")
    correct(edit db, 3, each(Detail.all), "mai")
  }) == details_rule
}

test "a call has been heard once anyone who worked on it is an adviser" {
  before = sample_with(db => {
    handle(edit db, [4], "ha")
    db.advisers.insert(each("hoa", "ha"), Moment.epoch())
  })

  expect broken_rule_in(before, "vy", :intake, db => correct(edit db, 4, each(Detail.all), "vy"))
    == details_rule
}

test "no adviser records a call, and nobody deletes a caller's question" {
  expect broken_rule("mai", db => db.cases.put(7, dispute("Oanh", "Phúc"))) == details_rule
  expect broken_rule("ha", :coordinator, db => db.inquiries.remove(4)) == details_rule
}

test "a case names whoever recorded it" {
  by_hoa = dispute("Oanh", "Phúc")
  expect broken_rule("hoa", :intake, db => db.cases.put(7, by_hoa)) is none
  expect broken_rule("lan", :intake, db => db.cases.put(7, by_hoa))
    == "a case names whoever recorded it"
}

test "a case names whoever corrected it" {
  expect broken_rule("ha", :coordinator, db => correct(edit db, 4, each(Detail.all), "vy"))
    == "a case names whoever corrected it"
}

test "a case has up to eight opposing parties, or else says why it has none" {
  (count, absence, is_allowed) = each<(Int, Absence?, Bool)>(
    (0, some(Absence.nobody), true),
    (8, none, true),
    (0, none, false),
    (9, none, false),
    (1, some(Absence.name_not_known), false),
  )
  opposing = List.filled_by(count, i => Opposing { party: Party { name: "Phúc" }, person: "{i}" })
  case = Case { ..dispute("Oanh", "Phúc"), opposing, absence }
  expect broken_rule("hoa", :intake, db => db.cases.put(7, case))
    == if is_allowed {
      none
    } else {
      some("a case has up to eight opposing parties, or else says why it has none")
    }
}

// ## Matches

fn decide(edit db: State, verdict: Verdict, user_id: Str) {
  db.matches.put("m", hung_match(verdict))
  handle(edit db, [1, 2], user_id)
}

test "both cases name whoever decided their match" {
  expect broken_rule("ha", :coordinator, db => {
    db.matches.put("m", hung_match(:different))
    handle(edit db, [each(1, 2), 4], "ha")
  }) == "both cases name whoever decided their match"
}

test "only a coordinator decides a match, and none is deleted" {
  rule = "only a coordinator decides a match, and none is deleted"
  expect broken_rule("ha", :coordinator, db => decide(edit db, :different, "ha")) is none
  expect broken_rule(
    "hoa",
    each(Role.intake, Role.adviser),
    db => decide(edit db, :different, "hoa"),
  ) == rule
  expect broken_rule("ha", :coordinator, db => db.matches.remove("m")) == rule
}

test "a match stays with its two parties" {
  (saved, other) = (hung_match(:unreviewed), Mention { case_number: 4, place: 0 })
  moved = each(Match { ..saved, subject: other }, Match { ..saved, candidate: other })
  expect broken_rule("ha", :coordinator, db => db.matches.put("m", moved))
    == "a match stays with its two parties"
}

fn make_case_2_hungs(edit db: State) {
  _ = db.cases.update(2, case => { case.caller_id = "Hùng" })
}

test "a match's parties are one person exactly if it's confirmed" {
  rule = "a match's parties are one person exactly if it's confirmed"
  expect broken_rule("ha", :coordinator, db => decide(edit db, :same, "ha")) == rule
  expect broken_rule("ha", :coordinator, db => make_case_2_hungs(edit db)) == rule
  expect broken_rule("ha", :coordinator, db => {
    decide(edit db, :same, "ha")
    make_case_2_hungs(edit db)
  }) is none
}

test "a match is between two cases that are on file" {
  caller = Mention { case_number: 4, place: 0 }
  other = each(
    Mention { case_number: 4, place: 1 },
    Mention { case_number: 7, place: 0 },
    Mention { case_number: 5, place: 2 },
  )
  expect broken_rule("ha", :coordinator, db => db.matches.put("n", Match {
    subject: caller,
    candidate: other,
  })) == "a match's parties are one person exactly if it's confirmed"
}

// ## Removing or correcting a party who has a match

// Returns the rule that's broken by editing the sample, once its match has this verdict.
fn broken_rule_after(verdict: Verdict, role: Role, make_edit: fn(edit State)) -> Text? {
  before = sample_with(db => {
    decide(edit db, verdict, "ha")
    if verdict is :same { make_case_2_hungs(edit db) }
    if verdict is :lapsed { remove_hung(edit db) }
  })

  broken_rule_in(before, "ha", role, make_edit)
}

fn remove_hung(edit db: State) {
  handle(edit db, [1], "ha")
  _ = db.cases.update(1, case => {
    case.opposing[0].is_removed = true
    case.absence = :nobody
  })

  removal = Happening.opponent_removed(Party { name: "Hùng" })
  db.history.insert((1, "d"), Event { what: removal, user_id: "ha", at: Moment.epoch() })
}

test "only a coordinator removes a party who has a match, and not a confirmed one" {
  rule = "only a coordinator removes a party who has a match, and not a confirmed one"
  expect broken_rule_after(:different, :coordinator, db => remove_hung(edit db)) is none
  expect broken_rule_after(:different, :intake, db => remove_hung(edit db)) == rule
  expect broken_rule_after(:same, :coordinator, db => {
    remove_hung(edit db)
    decide(edit db, :lapsed, "ha")
  }) == rule
}

test "an unreviewed match lapses exactly when one of its parties is removed" {
  rule = "a match's parties are one person exactly if it's confirmed"
  expect broken_rule_after(:unreviewed, :coordinator, db => remove_hung(edit db)) == rule
  expect broken_rule_after(:unreviewed, :coordinator, db => decide(edit db, :lapsed, "ha")) == rule
  expect broken_rule_after(:unreviewed, :coordinator, db => {
    remove_hung(edit db)
    decide(edit db, :lapsed, "ha")
  }) is none
}

test "no match of a removed party is decided or reopened" {
  verdict = each(Verdict.unreviewed, Verdict.same, Verdict.different)
  expect broken_rule_after(:lapsed, :coordinator, db => decide(edit db, verdict, "ha"))
    == "no match of a removed party is decided or reopened"
}

test "no place is given up, and a removed party stays as they were" {
  hung = Opposing { party: Party { name: "Hùng" }, person: "Hùng" }
  opposing = each<List<Opposing>>(
    [],
    [hung],
    [Opposing { ..hung, party: Party { name: "Oanh" }, is_removed: true }],
  )
  expect broken_rule_after(:lapsed, :coordinator, db => {
    _ = db.cases.update(1, case => { case.opposing = opposing })
  }) == "no place is given up, and a removed party stays as they were"
}

test "a party who is corrected keeps no verdict" {
  expect broken_rule_after(
    each(Verdict.same, Verdict.different),
    :coordinator,
    db => correct(edit db, 1, :opponent, "ha"),
  ) == "a party who is corrected keeps no verdict"
}

// ## The team, and their notes

test "only a coordinator can set someone else's name" {
  expect broken_rule("mai", db => db.names.put("mai", "Mai")) is none
  expect broken_rule("son", :coordinator, db => db.names.put("mai", "Mai")) is none
  expect broken_rule("son", db => db.names.put("mai", "Mai"))
    == "only a coordinator can set someone else's name"
}

test "an adviser who leaves keeps no open case" {
  expect broken_rule("ha", :coordinator, db => db.advisers.remove("son")) is none
  expect broken_rule("ha", :coordinator, db => db.advisers.remove("mai"))
    == "an adviser who leaves keeps no open case"
}

fn note_by(adviser: Str) -> Private<Note> {
  Private(adviser, Note { text: "Advised.", written_at: Moment.epoch() })
}

test "notes are only added, by the holder of an open case" {
  rule = "notes are only added, by the holder of an open case"
  expect broken_rule("mai", db => db.notes.put((3, "b"), note_by("mai"))) is none
  expect broken_rule(each("mai", "son"), db => db.notes.put((3, "b"), note_by("son"))) == rule
  expect broken_rule("mai", db => db.notes.remove((3, "a"))) == rule
}

// ## Holders

const holding_rule =
  "an adviser takes a waiting case for themselves, or is passed an open one by its holder"

test "an adviser takes a waiting case for themselves" {
  rule = holding_rule
  expect broken_rule("son", db => give(edit db, 4, "son")) is none
  expect broken_rule("mai", db => give(edit db, 4, "son")) == rule
  expect broken_rule("ha", :coordinator, db => give(edit db, 4, "ha")) == rule
  expect broken_rule("son", db => give(edit db, 3, "son")) == rule
  expect broken_rule("left", db => give(edit db, 4, "left")) == rule
}

// Mai holds case 3, and this is her pass of it.
fn pass(edit db: State, colleague: Str) {
  give(edit db, 3, colleague)
  db.history.insert((3, "p"), Event {
    what: :passed(colleague),
    user_id: "mai",
    at: Moment.epoch(),
  })
}

test "only its holder passes a case on, and it stays open, with an adviser" {
  expect broken_rule("mai", db => pass(edit db, "son")) is none
  expect broken_rule(each("son", "vy"), each(Role.all), db => pass(edit db, "son")) == holding_rule
  expect broken_rule("mai", db => pass(edit db, "left")) == holding_rule
  expect broken_rule("mai", db => {
    pass(edit db, "son")
    set_stage(edit db, 3, :closed("son", :advised))
  }) == holding_rule
}

// Returns the rule that's broken by Mai's pass to Son, once the sample has had this edit.
fn rule_against_pass(prepare: fn(edit State)) -> Text? {
  broken_rule_in(sample_with(prepare), "mai", :adviser, db => pass(edit db, "son"))
}

test "no case is passed to its other side's adviser, or with an unreviewed match" {
  expect rule_against_pass(db => give(edit db, each(4, 5), "son")) == "no adviser takes both sides"
  expect rule_against_pass(db => db.matches.put("n", Match {
    subject: Mention { case_number: 3, place: each(0, 1) },
    candidate: Mention { case_number: 9, place: 0 },
  })) == "no case is taken with an unreviewed match"
}

test "a case's new holder is told who passed it, if anyone" {
  rule = "a case's new holder is told who passed it, if anyone"
  expect broken_rule("mai", db => {
    pass(edit db, "son")
    _ = db.cases.update(3, case => { case.passed_by = each<Text?>(none, "vy") })
  }) == rule

  expect broken_rule("son", db => {
    give(edit db, 4, "son")
    _ = db.cases.update(4, case => { case.passed_by = "mai" })
  }) == rule
}

test "no adviser takes both sides, even in one change" {
  expect broken_rule("mai", db => give(edit db, each(4, 5), "mai")) == "no adviser takes both sides"
  expect broken_rule("son", db => {
    give(edit db, 4, "son")
    give(edit db, 5, "son")
  }) == "no adviser takes both sides"
}

test "no adviser takes the other side of a call that they worked on at the desk" {
  before = sample_with(db => db.advisers.insert("vy", Moment.epoch()))
  expect broken_rule_in(before, "vy", :adviser, db => give(edit db, 4, "vy"))
    == "no adviser takes both sides"
}

test "no case is taken with an unreviewed match" {
  expect broken_rule("son", db => give(edit db, each(1, 2), "son"))
    == "no case is taken with an unreviewed match"
}

test "a returning caller goes to their own adviser" {
  expect broken_rule("mai", db => give(edit db, 6, "mai")) is none
  expect broken_rule("son", db => give(edit db, 6, "son"))
    == "a returning caller goes to their own adviser"
}

test "no open case's adviser has heard its other side" {
  handed_back = Case {
    ..each(dispute("Cúc", "Giang"), dispute("Giang", "Bình")),
    taken_by: ["mai"],
  }

  expect broken_rule("hoa", :coordinator, db => db.cases.put(7, handed_back))
    == "no open case's adviser has heard its other side"
}

test "an open case's adviser counts as having heard it" {
  before = sample_with(db => set_stage(edit db, 4, :open("son")))
  expect broken_rule_in(before, "ha", :coordinator, db => correct(edit db, 4, :topic, "ha"))
    == "an open case's adviser counts as having heard it"
}

// ## History

test "history is never rewritten" {
  expect broken_rule("ha", :coordinator, db => db.history.remove((3, "a")))
    == "history is never rewritten"
}

test "a party who is replaced stays in the history" {
  side = each(Side.all)
  expect broken_rule("ha", :coordinator, db => {
    correct(edit db, 4, if side is :caller { :caller } else { :opponent }, "ha")
    _ = db.history.update((4, "b"), event => event.replaced.retain(it => it.side != side))
  }) == "a party who is replaced stays in the history"
}

test "the history says who added a party" {
  expect broken_rule("mai", db => {
    add_party(edit db, 3, "mai")
    _ = db.history.update((3, "c"), event => { event.user_id = "son" })
  }) == "the history says who added or removed a party"
}

test "the history says who removed a party" {
  expect broken_rule_after(:different, :coordinator, db => {
    remove_hung(edit db)
    db.history.remove((1, "d"))
  }) == "the history says who added or removed a party"
}

test "the history says who passed a case to whom" {
  expect broken_rule("mai", db => give(edit db, 3, "son"))
    == "the history says who passed a case to whom"
}
