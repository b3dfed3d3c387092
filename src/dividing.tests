// Dividing a person whose confirmations an earlier release saved.
import random
import server/saved_state
import ./case { Case, Opposing }
import ./hotline { hung }
import ./namesakes
import ./reopening
import ./verdicts

// Every case is from a Hùng and against one, so two cases may have four matches.
fn add_case(edit db: State, edit tx: Tx) {
  case_number = db.cases.size() + 1
  db.cases.insert(case_number, Case {
    caller: hung,
    caller_id: tx.new_id(),
    opposing: [Opposing { party: hung, person: tx.new_id() }],
    topic: :land,
    recorded_by: "hoa",
    recorded_at: tx.now,
  })

  namesakes.suggest_for_each(edit db, edit tx, [0, 1].map(place => Mention { case_number, place }))
}

// Callers are confirmed as callers, and opponents as opponents.
fn decide(edit db: State, edit tx: Tx, saved: Match) {
  if saved.subject.place == saved.candidate.place {
    _ = verdicts.confirm(edit db, edit tx, saved)
  } else {
    verdicts.dismiss(edit db, edit tx, saved)
  }
}

fn forget_what_was_given(edit db: State) {
  for id in db.matches.all().keys() {
    _ = db.matches.update(id, it => { it.is_given = false })
  }

  for key in db.history.all().keys() {
    _ = db.history.update(key, it => { it.undone = none })
  }
}

test "the history never shows a confirmation that only followed as given" (seed: u32) {
  var rng = random.new(seed), db = State {}, tx = saved_state.fake_tx("ha", Moment.epoch(), 0)
  for _ in 0..4 { add_case(edit db, edit tx) }
  for _ in 0..40 {
    all = db.matches.all().values()
    saved = all[rng.below(all.size)]
    if saved.verdict is :unreviewed {
      decide(edit db, edit tx, saved)
    } else {
      reopening.reopen(edit db, edit tx, saved)
    }

    var older = copy db
    forget_what_was_given(edit older)
    for it in db.matches.all().values().filter(it => it.verdict is :same and not it.is_given) {
      expect not history_shows_given(db, it) and not history_shows_given(older, it)
    }
  }
}

test "older confirmations stand, while the older dismissals between their cases go back" {
  var db = State {}, tx = saved_state.fake_tx("ha", Moment.epoch(), 0)
  for _ in 0..5 {
    add_case(edit db, edit tx)
    while db.matches.all_by(it => it.unreviewed).values().first() is some(saved) {
      decide(edit db, edit tx, saved)
    }
  }

  forget_what_was_given(edit db)
  for place in [0, 1] {
    reopening.review_afresh(edit db, edit tx, [Mention { case_number: 5, place }])
    expect not db.matches.all().values().any(it => it.verdict is :different)
    first = person_of(db, Mention { case_number: 1, place })
    expect mentions_of(db, first).map(it => it.case_number) == [1, 2, 3, 4]
  }
}
