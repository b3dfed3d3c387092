// The rules that are checked on every change, and aren't proved.
part of state

fn checked_rules_for_passes(before: State, after: State, edit tx: saved_state.Tx) {
  tells_who_passed = after.cases.all_changes(before.cases, (number, old_case, new_case) => {
    (some(:open(holder)), some(:open(adviser))) =
      (old_case?.stage, new_case?.stage) else return true
    adviser == holder or after.has_line(number, tx, :passed(adviser))
  })

  tx.guard_rule("the history says who passed a case to whom", tells_who_passed)
}

fn checked_rules_for_names(before: State, after: State, edit tx: saved_state.Tx) {
  only_own_name =
    after.names.all_changes(before.names, (member_id, _, _) => member_id == tx.user_id)
  tx.guard_rule(
    "only a coordinator can set someone else's name",
    only_own_name or tx.role >= Role.coordinator.rank(),
  )
}

fn checked_rules_for_matches(before: State, after: State, edit tx: saved_state.Tx) {
  // A verdict settles every match between two people, though only one of those was shown.
  names_decider = not any_verdict(before, after, _ => true) or any_verdict(before, after, saved => {
    after.was_handled_by(saved.subject.case_number, tx.user_id)
      and after.was_handled_by(saved.candidate.case_number, tx.user_id)
  })

  tx.guard_rule("both cases name whoever decided their match", names_decider)

  removal_is_final =
    after.matches.all_old_rows(before.matches, saved => not before.has_removed_party(saved))
  tx.guard_rule("no match of a removed party is decided or reopened", removal_is_final)
}

fn checked_rules_for_parties(before: State, after: State, edit tx: saved_state.Tx) {
  // So a verdict can't end up on someone whom no coordinator was shown.
  reviewed_afresh = all_altered_parties(before, after, (mention, _, party) => {
    party is none or identity.matches_at(after, mention).all(((_, saved)) => {
      saved.verdict is :unreviewed or after.has_removed_party(saved)
    })
  })

  tx.guard_rule("a party who is corrected keeps no verdict", reviewed_afresh)

  is_coordinator = tx.role >= Role.coordinator.rank()
  removed_properly = all_altered_parties(before, after, (mention, _, party) => {
    party is not none or identity.matches_at(before, mention)
      .all(((_, saved)) => { is_coordinator and saved.verdict is not :same })
  })

  tx.guard_rule(
    "only a coordinator removes a party who has a match, and not a confirmed one",
    removed_properly,
  )

  tells_who_added = after.cases.all_changes(before.cases, (number, old_case, new_case) => {
    (some(was), some(case)) = (old_case, new_case) else return true
    every i in was.opposing.size..case.opposing.size {
      after.has_line(number, tx, :opponent_added(case.opposing[i].party))
    }
  })

  tells_who_removed = all_altered_parties(before, after, (mention, former, party) => {
    party is not none or after.has_line(mention.case_number, tx, :opponent_removed(former))
  })

  tx.guard_rule(
    "the history says who added or removed a party",
    tells_who_added and tells_who_removed,
  )
}

// Whether the change confirms or dismisses a match that passes `test`.
inline fn any_verdict(before: State, after: State, test: fn(Match) -> Bool) -> Bool {
  not after.matches.all_changes(before.matches, (_, old_match, new_match) => {
    saved = new_match else return true
    saved.verdict is :unreviewed | :lapsed or old_match?.verdict == saved.verdict or not test(saved)
  })
}

// Tests each party who is corrected or removed. `rule` gets their details before and after.
inline fn all_altered_parties(
  before: State,
  after: State,
  rule: fn(Mention, Party, Party?) -> Bool,
) -> Bool {
  after.cases.all_changes(before.cases, (case_number, old_case, new_case) => {
    (some(was), some(case)) = (old_case, new_case) else return true
    was.places().all(place => {
      former = was.party(place) else return true
      case.party(place) == former or rule(Mention { case_number, place }, former, case.party(place))
    })
  })
}

fn State.has_line(self, number: Int, tx: saved_state.Tx, what: Happening) -> Bool {
  @history.all()
    .under(number)
    .values()
    .any(it => it == Event { what, user_id: tx.user_id, at: tx.now })
}

fn State.has_removed_party(self, saved: Match) -> Bool {
  @is_removed(saved.subject) or @is_removed(saved.candidate)
}

fn State.is_removed(self, mention: Mention) -> Bool {
  @cases.get(mention.case_number) is some(case)
    and case.has_place(mention.place)
    and case.party(mention.place) is none
}
