// The rules that `stet prove` shows no mutation can break. `keeps_rule` also checks one on every
// change.
part of state

// ## Cases

inline fn proved_rules_for_cases(before: State, after: State, edit tx: saved_state.Tx) {
  nothing_forgotten = after.cases.all_changes(before.cases, (_, old_case, new_case) => {
    was = old_case else return true
    new_case is some(case)
      and case.recorded_by == was.recorded_by
      and was.taken_by.all(id => case.taken_by.has(id))
      and was.handled_by.all(id => case.handled_by.has(id))
  })

  kept_cases = tx.keeps_rule("no case is deleted, or forgets who has heard it", nothing_forgotten)
  proved require kept_cases

  ends_are_final = after.cases.all_changes(before.cases, (_, old_case, new_case) => {
    old_case?.stage is not some(:closed(_, _) | :canceled) or new_case?.stage == old_case?.stage
  })

  kept_ends = tx.keeps_rule("closing and canceling are final", ends_are_final)
  proved require kept_ends

  ended_properly = after.cases.all_changes(before.cases, (_, old_case, new_case) => {
    stage = new_case?.stage else return true
    old_case?.stage == stage or match stage {
      :closed(_, _) => old_case?.stage == :open(tx.user_id)
      :canceled => old_case?.stage == :waiting and tx.role != Role.adviser.rank()
      :waiting | :open(_) => true
    }
  })

  kept_ending = tx.keeps_rule(
    "only its holder closes a case, or the desk cancels it in the queue",
    ended_properly,
  )
  proved require kept_ending

  is_coordinator = tx.role >= Role.coordinator.rank()
  opened_properly = after.cases.all_new_values(
    before.cases,
    case => case.is_open_to_all,
    is_open_to_all => is_coordinator or not is_open_to_all,
  )

  kept_opening = tx.keeps_rule("only a coordinator opens a case to everyone", opened_properly)
  proved require kept_opening
}

// ## A call's parties, and its other details

inline fn proved_rules_for_details(before: State, after: State, edit tx: saved_state.Tx) {
  // The one exception is that the holder of an open case may add opposing parties to it.
  details_by_right = after.cases.all_changes(before.cases, (_, old_case, new_case) => {
    case = new_case else return true
    (old_case is some(was) and has_same_details(was, case))
      or (old_case is some(held)
        and held.stage == :open(tx.user_id)
        and only_adds_parties(held, case))
      or before.may_set_details(tx.role, old_case)
  })
    and after.inquiries.all_changes(before.inquiries, (number, _, inquiry) => {
      inquiry is not none and before.may_set_details(tx.role, before.cases.get(number))
    })

  kept_details = tx.keeps_rule(
    "only the desk sets a call's details, and only a coordinator once it's been heard",
    details_by_right,
  )
  proved require kept_details

  // Whoever records a call has heard from its caller, and may become an adviser.
  names_recorder =
    after.cases.all_new_values(before.cases, case => case.recorded_by, id => id == tx.user_id)
  kept_recorder = tx.keeps_rule("a case names whoever recorded it", names_recorder)
  proved require kept_recorder

  names_corrector = after.cases.all_changes(before.cases, (_, old_case, new_case) => {
    (some(was), some(case)) = (old_case, new_case) else return true
    has_same_details(was, case) or case.handled_by.has(tx.user_id)
  })
    and after.inquiries.all_changes(before.inquiries, (number, old_inquiry, _) => {
      old_inquiry is none or after.was_handled_by(number, tx.user_id)
    })

  kept_corrector = tx.keeps_rule("a case names whoever corrected it", names_corrector)
  proved require kept_corrector

  // A match names its parties by their places.
  same_places = after.cases.all_changes(before.cases, (_, old_case, new_case) => {
    (some(was), some(case)) = (old_case, new_case) else return true
    keeps_places(was, case)
  })

  kept_places =
    tx.keeps_rule("no place is given up, and a removed party stays as they were", same_places)
  proved require kept_places
}

fn has_same_details(was: Case, case: Case) -> Bool {
  keeps_details(was, case)
    and case.opposing.size == was.opposing.size
    and case.absence == was.absence
}

fn only_adds_parties(was: Case, case: Case) -> Bool {
  keeps_details(was, case) and case.opposing.size > was.opposing.size
}

fn keeps_details(was: Case, case: Case) -> Bool {
  case.topic == was.topic
    and every place in 0..=was.opposing.size { case.party(place) == was.party(place) }
}

// This doesn't ask access.stet, or a mistake there would change the rule along with the code.
fn State.may_set_details(self, rank: Int, old_case: Case?) -> Bool {
  is_heard = old_case is some(was)
    and (not was.taken_by.is_empty()
      or @advisers.has(was.recorded_by)
      or was.handled_by.any(id => @advisers.has(id)))
  if is_heard { rank == Role.coordinator.rank() } else { rank != Role.adviser.rank() }
}

fn State.was_handled_by(self, number: Int, user_id: Str) -> Bool {
  @cases.get(number) is some(case) and case.handled_by.has(user_id)
}

fn keeps_places(was: Case, case: Case) -> Bool {
  claim result == on_file.keeps_removed(was, case)

  was.opposing.size <= case.opposing.size and every i in 0..was.opposing.size {
    not was.opposing[i].is_removed or case.opposing[i] == was.opposing[i]
  }
}

// ## Matches

inline fn proved_rules_for_matches(before: State, after: State, edit tx: saved_state.Tx) {
  is_coordinator = tx.role >= Role.coordinator.rank()
  decided_properly = after.matches.all_changes(before.matches, (_, _, saved) => {
    saved is some(changed) and (changed.verdict is :unreviewed or is_coordinator)
  })

  kept_matches =
    tx.keeps_rule("only a coordinator decides a match, and none is deleted", decided_properly)
  proved require kept_matches

  // Pointing a match at someone else would be as good as deleting it.
  same_parties = after.matches.all_changes(before.matches, (_, old_match, new_match) => {
    (some(was), some(saved)) = (old_match, new_match) else return true
    saved.subject == was.subject and saved.candidate == was.candidate
  })

  kept_parties = tx.keeps_rule("a match stays with its two parties", same_parties)
  proved require kept_parties
}

// ## Advisers and their notes

inline fn proved_rules_for_advisers(before: State, after: State, edit tx: saved_state.Tx) {
  own_notes = after.notes.all_changes(before.notes, (key, old_note, note) => {
    old_note is none
      and note?.owner == tx.user_id
      and after.cases.get(key.0)?.stage == :open(tx.user_id)
  })

  kept_notes = tx.keeps_rule("notes are only added, by the holder of an open case", own_notes)
  proved require kept_notes

  leavers_let_go = after.advisers.all_changes(before.advisers, (id, _, since) => {
    since is not none or after.cases.count_by(it => it.open, id) == 0
  })

  kept_leavers = tx.keeps_rule("an adviser who leaves keeps no open case", leavers_let_go)
  proved require kept_leavers
}

// ## History

inline fn proved_rules_for_history(before: State, after: State, edit tx: saved_state.Tx) {
  history_is_fixed = after.history.all_old_rows(before.history, _ => false)
  kept_history = tx.keeps_rule("history is never rewritten", history_is_fixed)
  proved require kept_history

  leaves_a_trace = after.cases.all_changes(
    before.cases,
    (number, _, _) => traces_replaced(before, after, number, tx.now),
  )
  kept_trace = tx.keeps_rule("a party who is replaced stays in the history", leaves_a_trace)
  proved require kept_trace
}

// Whether a line that's dated `now` has the old details of each of the case's parties that changed.
fn traces_replaced(before: State, after: State, case_number: Int, now: Moment) -> Bool {
  claim result or not every place: Int {
    on_file.is_traced(before, after, Mention { case_number, place }, now)
  }

  (some(was), some(case)) =
    (before.cases.get(case_number), after.cases.get(case_number)) else return true
  for place in 0..=was.opposing.size {
    (some(former), some(party)) = (was.party(place), case.party(place)) else continue
    replaced = FormerParty { side: side_at(place), party: former }
    if party != former and not after.has_former(case_number, replaced, now) {
      prove not on_file.is_traced(before, after, Mention { case_number, place }, now)
      return false
    }
  }

  true
}

fn State.has_former(self, number: Int, former: FormerParty, now: Moment) -> Bool {
  claim result or not any id: Text {
    @history.row((number, id)) is some(event) and event.at == now and event.replaced.has(former)
  }

  @history.all().under(number).values().any(it => it.at == now and it.replaced.has(former))
}

// ## New holders

// These cover both ways to come to hold a case: taking it from the queue, and being passed it.
// Conflicts are looked for in `after`, so that one change can't take both sides together.
inline fn proved_rules_for_new_holders(before: State, after: State, edit tx: saved_state.Tx) {
  held_properly = all_new_holders(before, after, (adviser, old_case, case) => {
    is_taken = old_case?.stage == :waiting and adviser == tx.user_id
    is_passed = old_case?.stage == :open(tx.user_id)
    (is_taken or is_passed)
      and tx.role == Role.adviser.rank()
      and after.advisers.has(adviser)
      and case.stage == :open(adviser)
      and case.taken_by.has(adviser)
  })

  kept_holding = tx.keeps_rule(
    "an adviser takes a waiting case for themselves, or is passed an open one by its holder",
    held_properly,
  )
  proved require kept_holding

  one_side = all_new_holders(before, after, (adviser, _, case) => {
    conflicts.conflicting_case(after, adviser, case) is none
  })

  kept_one_side = tx.keeps_rule("no adviser takes both sides", one_side)
  proved require kept_one_side

  reviewed =
    all_new_holders(before, after, (_, _, case) => not conflicts.awaits_review(after, case))
  kept_reviewed = tx.keeps_rule("no case is taken with an unreviewed match", reviewed)
  proved require kept_reviewed

  // A case is only kept for someone while it waits, so its holder may pass it to any colleague.
  same_adviser = all_new_holders(before, after, (adviser, old_case, _) => {
    old_case is some(was)
      and (was.stage is :open(_) or (returning.kept_for(before, was) else adviser) == adviser)
  })

  kept_adviser = tx.keeps_rule("a returning caller goes to their own adviser", same_adviser)
  proved require kept_adviser

  marked_properly =
    all_new_holders(before, after, (_, old_case, case) => { case.passed_by == old_case?.holder() })

  kept_mark = tx.keeps_rule("a case's new holder is told who passed it, if anyone", marked_properly)
  proved require kept_mark
}

// Tests each case that has a new holder. `rule` gets that adviser, and the case before and after.
inline fn all_new_holders(before: State, after: State, rule: fn(Str, Case?, Case) -> Bool) -> Bool {
  after.cases.all_changes(before.cases, (_, old_case, new_case) => {
    case = new_case else return true
    adviser = case.holder() else return true
    old_case?.holder() == adviser or rule(adviser, old_case, case)
  })
}
