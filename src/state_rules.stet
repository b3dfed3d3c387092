// What every change has to follow. If it breaks any of this, nothing is saved.
//
// `rules` lists the groups of rules about a change, which are in proved_rules.stet and
// checked_rules.stet. `invariants` are about the rows themselves, so a start checks them too.
part of state

pub State is saved_state.Stored {
  keeps_members = true
  keeps_jobs = true
  staff_role = Role.coordinator.rank()  // The lowest rank for an export that takes `Staff`.

  // This runs after every change, whichever mutation made it.
  fn rules(before: State, after: State, edit tx: saved_state.Tx) {
    // A new table won't compile until it's listed here, as a reminder to give it rules.
    State {
      names: _,
      advisers: _,
      cases: _,
      inquiries: _,
      notes: _,
      history: _,
      matches: _,
      withdrawals: _,
    } = after

    proved_rules_for_cases(before, after, edit tx)
    proved_rules_for_details(before, after, edit tx)
    proved_rules_for_matches(before, after, edit tx)
    proved_rules_for_advisers(before, after, edit tx)
    proved_rules_for_history(before, after, edit tx)

    // These have to stay here. Stet proves the groups' rules for each mutation only if this
    // function has a `proved require` of its own.
    if not tx.skips_proof {
      // No mutation breaks the invariants below. Their guards are for the rows that a start finds.
      proved require if before.is_valid() { matches_agree(after) }
      proved require if before.is_valid() { holders_are_clear(after) }

      // Namesakes are one person, or have been put before a coordinator. This has no guard, which
      // could only repeat the search.
      proved require if before.is_valid() { overlooks_nobody_new(before, after) }

      // A match stays dismissed only while a coordinator's dismissal of those two people stands.
      proved require if before.is_valid() { keeps_dismissals_founded(before, after) }
    }

    has_no_new_holder = all_new_holders(before, after, (_, _, _) => false)
    if not has_no_new_holder {
      proved_rules_for_new_holders(before, after, edit tx)
      checked_rules_for_passes(before, after, edit tx)
    }

    checked_rules_for_names(before, after, edit tx)
    checked_rules_for_matches(before, after, edit tx)
    checked_rules_for_parties(before, after, edit tx)
  }

  fn invariants(before: State, after: State, edit checks: saved_state.Checks) {
    // This can be broken by changing a match, or by changing who is in a case.
    all_agree = after.matches.all_new_values(
      before.matches,
      saved => saved,
      saved => after.agrees_with(saved),
    )
      and after.cases.all_changes(before.cases, (number, _, _) => {
        after.matches
          .all_by(it => it.mention)
          .under(number)
          .values()
          .all(saved => after.agrees_with(saved))
      })

    checks.guard_rule("a match's parties are one person exactly if it's confirmed", all_agree)

    // A change to one case can put the holder of an opposing one in conflict.
    none_conflicted = after.cases.all_changes(before.cases, (number, _, changed) => {
      case = changed else return true
      after.has_clear_holder(number)
        and conflicts.calls_from(after, case.opponent_ids()).all(it => after.has_clear_holder(it))
        and identity.cases_of(after, case.caller_id, :opponent)
          .all(it => after.has_clear_holder(it))
    }) and (before.cases.size() > 0 or after.has_only_clear_holders())

    checks.guard_rule("no open case's adviser has heard its other side", none_conflicted)

    holders_are_listed = after.cases.all_changes(before.cases, (_, _, changed) => {
      case = changed else return true
      :open(adviser) = case.stage else return true
      case.taken_by.has(adviser)
    })

    checks.guard_rule("an open case's adviser counts as having heard it", holders_are_listed)

    names_or_explains = after.cases.all_changes(before.cases, (_, _, changed) => {
      case = changed else return true
      count = case.opponents().size
      count <= max_opponents and (count == 0) == (case.absence is not none)
    })

    checks.guard_rule(
      "a case has up to eight opposing parties, or else says why it has none",
      names_or_explains,
    )

    // The first three checks are enough for `is_valid`, which every mutation is proved to keep.
    proved require if before.is_valid() and checks.have_passed() { matches_agree(after) }
    proved require if before.is_valid() and checks.have_passed() { holders_are_clear(after) }
  }
}

// True of a new server's rows, of any rows that it agrees to start on, and after every change.
pub spec fn State.is_valid(self) -> Bool { matches_agree(self) and holders_are_clear(self) }

pub proof fn a_new_state_is_valid() { claim State {}.is_valid() }

fn State.agrees_with(self, saved: Match) -> Bool {
  first = @cases.get(saved.subject.case_number) else return false
  second = @cases.get(saved.candidate.case_number) else return false
  saved.subject.case_number != saved.candidate.case_number
    and first.has_place(saved.subject.place)
    and second.has_place(saved.candidate.place)
    and match (first.person(saved.subject.place), second.person(saved.candidate.place)) {
      (some(subject), some(candidate)) =>
        saved.verdict is not :lapsed and (subject == candidate) == (saved.verdict is :same)
      else => saved.verdict is :different | :lapsed
    }
}

fn State.has_clear_holder(self, number: Int) -> Bool {
  conflicts.conflicted_holder(self, number) is none
}

// A start tests every row as a new one, but a proof can only follow that in this form.
fn State.has_only_clear_holders(self) -> Bool {
  claim if result {
    every number: Int { conflicts.has_clear_holder(self, number) }
  }

  @cases.all().keys().all(number => @has_clear_holder(number))
}

// The rules speak of people, and a coordinator confirms matches. This connects the two.
pub proof fn a_confirmed_match_bars_the_other_side(db: State, id: Text, adviser: Text) {
  require db.is_valid()
  claim if db.matches.row(id) is some(saved)
      and saved.verdict is :same
      and side_at(saved.subject.place) != side_at(saved.candidate.place) {
    db.cases.row(saved.subject.case_number) is some(first)
      and db.cases.row(saved.candidate.case_number) is some(second)
      and not (first.was_heard_by(adviser)
        and (second.stage == :open(adviser) or conflicts.is_clear(db, adviser, second)))
      and not (second.was_heard_by(adviser)
        and (first.stage == :open(adviser) or conflicts.is_clear(db, adviser, first)))
      and not (first.stage == :open(adviser) and second.stage == :open(adviser))
  }
}
