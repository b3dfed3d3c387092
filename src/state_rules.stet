// The rules that every change has to follow. If one is broken, nothing is saved. Those that are
// followed by `proved require` are also proved, for every mutation, and so are the invariants.
part of state

pub State is saved_state.Stored {
  keeps_members = true
  keeps_jobs = true
  staff_role = Role.coordinator.rank()  // The lowest rank for an export that takes `Staff`.

  // This runs after every change, whichever mutation made it.
  fn rules(before: State, after: State, edit tx: saved_state.Tx) {
    State { names, advisers, cases, inquiries, notes, history, matches, withdrawals: _ } = after

    only_own_name = names.all_changes(before.names, (member_id, _, _) => member_id == tx.user_id)
    tx.guard_rule(
      "only a coordinator can set someone else's name",
      only_own_name or tx.role >= Role.coordinator.rank(),
    )

    nothing_forgotten = cases.all_changes(before.cases, (_, old_case, new_case) => {
      was = old_case else return true
      new_case is some(case)
        and case.recorded_by == was.recorded_by
        and was.taken_by.all(id => case.taken_by.has(id))
        and was.handled_by.all(id => case.handled_by.has(id))
    })

    kept_cases = tx.keeps_rule("no case is deleted, or forgets who has heard it", nothing_forgotten)
    proved require kept_cases

    ends_are_final = cases.all_changes(before.cases, (_, old_case, new_case) => {
      old_case?.stage is not some(:closed(_, _) | :canceled) or new_case?.stage == old_case?.stage
    })

    kept_ends = tx.keeps_rule("closing and canceling are final", ends_are_final)
    proved require kept_ends

    ended_properly = cases.all_changes(before.cases, (_, old_case, new_case) => {
      stage = new_case?.stage else return true
      old_case?.stage == stage or match stage {
        :closed(_, _) => old_case?.stage == :open(tx.user_id)
        :canceled => old_case?.stage == :waiting and tx.role != Role.adviser.rank()
        :waiting | :open(_) => true
      }
    })

    kept_ending = tx.keeps_rule(
      "only its holder closes a case, or the desk cancels it in the queue",
      ended_properly,
    )
    proved require kept_ending

    is_coordinator = tx.role >= Role.coordinator.rank()
    opened_properly = cases.all_new_values(
      before.cases,
      case => case.is_open_to_all,
      is_open_to_all => is_coordinator or not is_open_to_all,
    )

    kept_opening = tx.keeps_rule("only a coordinator opens a case to everyone", opened_properly)
    proved require kept_opening

    // The one exception is that the holder of an open case may add opposing parties to it.
    details_by_right = cases.all_changes(before.cases, (_, old_case, new_case) => {
      case = new_case else return true
      (old_case is some(was) and has_same_details(was, case))
        or (old_case is some(held)
          and held.stage == :open(tx.user_id)
          and only_adds_parties(held, case))
        or before.may_set_details(tx.role, old_case)
    })
      and inquiries.all_changes(before.inquiries, (number, _, inquiry) => {
        inquiry is not none and before.may_set_details(tx.role, before.cases.get(number))
      })

    kept_details = tx.keeps_rule(
      "only the desk sets a call's details, and only a coordinator once it's been heard",
      details_by_right,
    )
    proved require kept_details

    // Whoever records a call has heard from its caller, and may become an adviser.
    names_recorder =
      cases.all_new_values(before.cases, case => case.recorded_by, id => id == tx.user_id)
    kept_recorder = tx.keeps_rule("a case names whoever recorded it", names_recorder)
    proved require kept_recorder

    names_corrector = cases.all_changes(before.cases, (_, old_case, new_case) => {
      (some(was), some(case)) = (old_case, new_case) else return true
      has_same_details(was, case) or case.handled_by.has(tx.user_id)
    })
      and inquiries.all_changes(before.inquiries, (number, old_inquiry, _) => {
        old_inquiry is none or after.was_handled_by(number, tx.user_id)
      })

    kept_corrector = tx.keeps_rule("a case names whoever corrected it", names_corrector)
    proved require kept_corrector

    decided_properly = matches.all_changes(before.matches, (_, _, saved) => {
      saved is some(changed) and (changed.verdict is :unreviewed or is_coordinator)
    })

    kept_matches =
      tx.keeps_rule("only a coordinator decides a match, and none is deleted", decided_properly)
    proved require kept_matches

    // A verdict settles every match between two people, though only one of those was shown.
    names_decider = not any_verdict(before, after, _ => true)
      or any_verdict(before, after, saved => {
        after.was_handled_by(saved.subject.case_number, tx.user_id)
          and after.was_handled_by(saved.candidate.case_number, tx.user_id)
      })

    tx.guard_rule("both cases name whoever decided their match", names_decider)

    // Pointing a match at someone else would be as good as deleting it.
    same_parties = matches.all_changes(before.matches, (_, old_match, new_match) => {
      (some(was), some(saved)) = (old_match, new_match) else return true
      saved.subject == was.subject and saved.candidate == was.candidate
    })

    kept_parties = tx.keeps_rule("a match stays with its two parties", same_parties)
    proved require kept_parties

    // A match names its parties by their places.
    same_places = cases.all_changes(before.cases, (_, old_case, new_case) => {
      (some(was), some(case)) = (old_case, new_case) else return true
      keeps_places(was, case)
    })

    kept_places =
      tx.keeps_rule("no place is given up, and a removed party stays as they were", same_places)
    proved require kept_places

    // So a verdict can't end up on someone whom no coordinator was shown.
    reviewed_afresh = all_altered_parties(before, after, (mention, _, party) => {
      party is none or identity.matches_at(after, mention).all(((_, saved)) => {
        saved.verdict is :unreviewed or after.has_removed_party(saved)
      })
    })

    tx.guard_rule("a party who is corrected keeps no verdict", reviewed_afresh)

    removed_properly = all_altered_parties(before, after, (mention, _, party) => {
      party is not none or identity.matches_at(before, mention)
        .all(((_, saved)) => { is_coordinator and saved.verdict is not :same })
    })

    tx.guard_rule(
      "only a coordinator removes a party who has a match, and not a confirmed one",
      removed_properly,
    )

    removal_is_final =
      matches.all_old_rows(before.matches, saved => not before.has_removed_party(saved))
    tx.guard_rule("no match of a removed party is decided or reopened", removal_is_final)

    own_notes = notes.all_changes(before.notes, (key, old_note, note) => {
      old_note is none
        and note?.owner == tx.user_id
        and cases.get(key.0)?.stage == :open(tx.user_id)
    })

    kept_notes = tx.keeps_rule("notes are only added, by the holder of an open case", own_notes)
    proved require kept_notes

    leavers_let_go = advisers.all_changes(before.advisers, (id, _, since) => {
      since is not none or cases.count_by(it => it.open, id) == 0
    })

    kept_leavers = tx.keeps_rule("an adviser who leaves keeps no open case", leavers_let_go)
    proved require kept_leavers

    history_is_fixed = history.all_old_rows(before.history, _ => false)
    kept_history = tx.keeps_rule("history is never rewritten", history_is_fixed)
    proved require kept_history

    leaves_a_trace = cases.all_changes(
      before.cases,
      (number, _, _) => traces_replaced(before, after, number, tx.now),
    )
    kept_trace = tx.keeps_rule("a party who is replaced stays in the history", leaves_a_trace)
    proved require kept_trace

    tells_who_added = cases.all_changes(before.cases, (number, old_case, new_case) => {
      (some(was), some(case)) = (old_case, new_case) else return true
      every i in was.opposing.size..case.opposing.size {
        after.has_line(number, tx, :opponent_added(case.opposing[i].party))
      }
    })

    tells_who_removed = all_altered_parties(before, after, (mention, former, party) => {
      party is not none or after.has_line(mention.case_number, tx, :opponent_removed(former))
    })

    tx.guard_rule(
      "the history says who added or removed a party",
      tells_who_added and tells_who_removed,
    )

    if not tx.skips_proof {
      // No mutation breaks the invariants below. Their guards are for the rows that a start finds.
      proved require if before.is_valid() { matches_agree(after) }
      proved require if before.is_valid() { holders_are_clear(after) }

      // Namesakes are one person, or have been put before a coordinator. This has no guard, which
      // could only repeat the search.
      proved require if before.is_valid() { overlooks_nobody_new(before, after) }

      // A match stays dismissed only while a coordinator's dismissal of those two people stands.
      proved require if before.is_valid() { keeps_dismissals_founded(before, after) }
    }

    nothing_is_taken = all_takings(before, after, (_, _, _) => false)
    if not nothing_is_taken { rules_for_taking(before, after, edit tx) }
  }

  fn invariants(before: State, after: State, edit checks: saved_state.Checks) {
    // This can be broken by changing a match, or by changing who is in a case.
    all_agree = after.matches.all_new_values(
      before.matches,
      saved => saved,
      saved => after.agrees_with(saved),
    )
      and after.cases.all_changes(before.cases, (number, _, _) => {
        after.matches
          .all_by(it => it.mention)
          .under(number)
          .values()
          .all(saved => after.agrees_with(saved))
      })

    checks.guard_rule("a match's parties are one person exactly if it's confirmed", all_agree)

    // A change to one case can put the holder of an opposing one in conflict.
    none_conflicted = after.cases.all_changes(before.cases, (number, _, changed) => {
      case = changed else return true
      after.has_clear_holder(number)
        and conflicts.calls_from(after, case.opponent_ids()).all(it => after.has_clear_holder(it))
        and identity.cases_of(after, case.caller_id, :opponent)
          .all(it => after.has_clear_holder(it))
    }) and (before.cases.size() > 0 or after.has_only_clear_holders())

    checks.guard_rule("no open case's adviser has heard its other side", none_conflicted)

    holders_are_listed = after.cases.all_changes(before.cases, (_, _, changed) => {
      case = changed else return true
      :open(adviser) = case.stage else return true
      case.taken_by.has(adviser)
    })

    checks.guard_rule("an open case's adviser counts as having heard it", holders_are_listed)

    names_or_explains = after.cases.all_changes(before.cases, (_, _, changed) => {
      case = changed else return true
      count = case.opponents().size
      count <= max_opponents and (count == 0) == (case.absence is not none)
    })

    checks.guard_rule(
      "a case has up to eight opposing parties, or else says why it has none",
      names_or_explains,
    )
    proved require if before.is_valid() and checks.have_passed() { matches_agree(after) }
    proved require if before.is_valid() and checks.have_passed() { holders_are_clear(after) }
  }
}

// True of a new server's rows, of any rows that it agrees to start on, and after every change.
pub spec fn State.is_valid(self) -> Bool { matches_agree(self) and holders_are_clear(self) }

pub proof fn a_new_state_is_valid() { claim State {}.is_valid() }

fn has_same_details(was: Case, case: Case) -> Bool {
  keeps_details(was, case)
    and case.opposing.size == was.opposing.size
    and case.absence == was.absence
}

fn only_adds_parties(was: Case, case: Case) -> Bool {
  keeps_details(was, case) and case.opposing.size > was.opposing.size
}

fn keeps_details(was: Case, case: Case) -> Bool {
  case.topic == was.topic
    and every place in 0..=was.opposing.size { case.party(place) == was.party(place) }
}

fn keeps_places(was: Case, case: Case) -> Bool {
  claim result == on_file.keeps_removed(was, case)

  was.opposing.size <= case.opposing.size and every i in 0..was.opposing.size {
    not was.opposing[i].is_removed or case.opposing[i] == was.opposing[i]
  }
}

// Whether a line that's dated `now` has the old details of each of the case's parties that changed.
fn traces_replaced(before: State, after: State, case_number: Int, now: Moment) -> Bool {
  claim result or not every place: Int {
    on_file.is_traced(before, after, Mention { case_number, place }, now)
  }

  (some(was), some(case)) =
    (before.cases.get(case_number), after.cases.get(case_number)) else return true
  for place in 0..=was.opposing.size {
    (some(former), some(party)) = (was.party(place), case.party(place)) else continue
    replaced = FormerParty { side: side_at(place), party: former }
    if party != former and not after.has_former(case_number, replaced, now) {
      prove not on_file.is_traced(before, after, Mention { case_number, place }, now)
      return false
    }
  }

  true
}

fn State.has_former(self, number: Int, former: FormerParty, now: Moment) -> Bool {
  claim result or not any id: Text {
    @history.row((number, id)) is some(event) and event.at == now and event.replaced.has(former)
  }

  @history.all().under(number).values().any(it => it.at == now and it.replaced.has(former))
}

// This doesn't ask access.stet, or a mistake there would change the rule along with the code.
fn State.may_set_details(self, rank: Int, old_case: Case?) -> Bool {
  is_heard = old_case is some(was)
    and (not was.taken_by.is_empty()
      or @advisers.has(was.recorded_by)
      or was.handled_by.any(id => @advisers.has(id)))
  if is_heard { rank == Role.coordinator.rank() } else { rank != Role.adviser.rank() }
}

fn State.has_line(self, number: Int, tx: saved_state.Tx, what: Happening) -> Bool {
  @history.all()
    .under(number)
    .values()
    .any(it => it == Event { what, user_id: tx.user_id, at: tx.now })
}

fn State.was_handled_by(self, number: Int, user_id: Str) -> Bool {
  @cases.get(number) is some(case) and case.handled_by.has(user_id)
}

// Tests each party who is corrected or removed. `rule` gets their details before and after.
inline fn all_altered_parties(
  before: State,
  after: State,
  rule: fn(Mention, Party, Party?) -> Bool,
) -> Bool {
  after.cases.all_changes(before.cases, (case_number, old_case, new_case) => {
    (some(was), some(case)) = (old_case, new_case) else return true
    was.places().all(place => {
      former = was.party(place) else return true
      case.party(place) == former or rule(Mention { case_number, place }, former, case.party(place))
    })
  })
}

// Whether the change confirms or dismisses a match that passes `test`.
inline fn any_verdict(before: State, after: State, test: fn(Match) -> Bool) -> Bool {
  not after.matches.all_changes(before.matches, (_, old_match, new_match) => {
    saved = new_match else return true
    saved.verdict is :unreviewed | :lapsed or old_match?.verdict == saved.verdict or not test(saved)
  })
}

// These cover both ways to come to hold a case: taking it from the queue, and being passed it.
// Conflicts are looked for in `after`, so that one change can't take both sides together.
inline fn rules_for_taking(before: State, after: State, edit tx: saved_state.Tx) {
  taken_properly = all_takings(before, after, (adviser, old_case, case) => {
    is_taken = old_case?.stage == :waiting and adviser == tx.user_id
    is_passed = old_case?.stage == :open(tx.user_id)
    (is_taken or is_passed)
      and tx.role == Role.adviser.rank()
      and after.advisers.has(adviser)
      and case.stage == :open(adviser)
      and case.taken_by.has(adviser)
  })

  kept_taking = tx.keeps_rule(
    "an adviser takes a waiting case for themselves, or is passed an open one by its holder",
    taken_properly,
  )
  proved require kept_taking

  one_side = all_takings(before, after, (adviser, _, case) => {
    conflicts.conflicting_case(after, adviser, case) is none
  })

  kept_one_side = tx.keeps_rule("no adviser takes both sides", one_side)
  proved require kept_one_side

  reviewed = all_takings(before, after, (_, _, case) => not conflicts.awaits_review(after, case))
  kept_reviewed = tx.keeps_rule("no case is taken with an unreviewed match", reviewed)
  proved require kept_reviewed

  // A case is only kept for someone while it waits, so its holder may pass it to any colleague.
  same_adviser = all_takings(before, after, (adviser, old_case, _) => {
    old_case is some(was)
      and (was.stage is :open(_) or (returning.kept_for(before, was) else adviser) == adviser)
  })

  kept_adviser = tx.keeps_rule("a returning caller goes to their own adviser", same_adviser)
  proved require kept_adviser

  marked_properly =
    all_takings(before, after, (_, old_case, case) => { case.passed_by == old_case?.holder() })

  kept_mark = tx.keeps_rule("a case's new holder is told who passed it, if anyone", marked_properly)
  proved require kept_mark

  tells_who_passed = after.cases.all_changes(before.cases, (number, old_case, new_case) => {
    (some(:open(holder)), some(:open(adviser))) =
      (old_case?.stage, new_case?.stage) else return true
    adviser == holder or after.has_line(number, tx, :passed(adviser))
  })

  tx.guard_rule("the history says who passed a case to whom", tells_who_passed)
}

// Tests each case that has a new holder. `rule` gets that adviser, and the case before and after.
inline fn all_takings(before: State, after: State, rule: fn(Str, Case?, Case) -> Bool) -> Bool {
  after.cases.all_changes(before.cases, (_, old_case, new_case) => {
    case = new_case else return true
    adviser = case.holder() else return true
    old_case?.holder() == adviser or rule(adviser, old_case, case)
  })
}

fn State.agrees_with(self, saved: Match) -> Bool {
  first = @cases.get(saved.subject.case_number) else return false
  second = @cases.get(saved.candidate.case_number) else return false
  saved.subject.case_number != saved.candidate.case_number
    and first.has_place(saved.subject.place)
    and second.has_place(saved.candidate.place)
    and match (first.person(saved.subject.place), second.person(saved.candidate.place)) {
      (some(subject), some(candidate)) =>
        saved.verdict is not :lapsed and (subject == candidate) == (saved.verdict is :same)
      else => saved.verdict is :different | :lapsed
    }
}

fn State.has_removed_party(self, saved: Match) -> Bool {
  @is_removed(saved.subject) or @is_removed(saved.candidate)
}

fn State.is_removed(self, mention: Mention) -> Bool {
  @cases.get(mention.case_number) is some(case)
    and case.has_place(mention.place)
    and case.party(mention.place) is none
}

fn State.has_clear_holder(self, number: Int) -> Bool {
  conflicts.conflicted_holder(self, number) is none
}

// A start tests every row as a new one, but a proof can only follow that in this form.
fn State.has_only_clear_holders(self) -> Bool {
  claim if result {
    every number: Int { conflicts.has_clear_holder(self, number) }
  }

  @cases.all().keys().all(number => @has_clear_holder(number))
}

// The rules speak of people, and a coordinator confirms matches. This connects the two.
pub proof fn a_confirmed_match_bars_the_other_side(db: State, id: Text, adviser: Text) {
  require db.is_valid()
  claim if db.matches.row(id) is some(saved)
      and saved.verdict is :same
      and side_at(saved.subject.place) != side_at(saved.candidate.place) {
    db.cases.row(saved.subject.case_number) is some(first)
      and db.cases.row(saved.candidate.case_number) is some(second)
      and not (first.was_heard_by(adviser)
        and (second.stage == :open(adviser) or conflicts.is_clear(db, adviser, second)))
      and not (second.was_heard_by(adviser)
        and (first.stage == :open(adviser) or conflicts.is_clear(db, adviser, first)))
      and not (first.stage == :open(adviser) and second.stage == :open(adviser))
  }
}
