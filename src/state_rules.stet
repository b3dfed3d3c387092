// The rules that every change has to follow. If one is broken, nothing is saved. Those that are
// followed by `proved require` are also proved, for every mutation.
part of state

pub State is saved_state.Stored {
  keeps_members = true
  keeps_jobs = true
  staff_role = Role.coordinator.rank()  // The lowest rank for an export that takes `Staff`.

  // This runs after every change, whichever mutation made it.
  fn rules(before: State, after: State, edit tx: saved_state.Tx) {
    State { names, cases, inquiries: _, matches } = after

    only_own_name = names.all_changes(before.names, (member_id, _, _) => member_id == tx.user_id)
    tx.guard_rule(
      "only a coordinator can set someone else's name",
      only_own_name or tx.role >= Role.coordinator.rank(),
    )

    cases_stay = cases.all_changes(before.cases, (_, _, case) => case is not none)
    kept_cases = tx.keeps_rule("no case is ever deleted", cases_stay)
    proved require kept_cases

    is_coordinator = tx.role >= Role.coordinator.rank()
    decided_properly = matches.all_changes(before.matches, (_, _, saved) => {
      saved is some(changed) and (changed.verdict is :unreviewed or is_coordinator)
    })

    kept_matches =
      tx.keeps_rule("only a coordinator decides a match, and none is deleted", decided_properly)
    proved require kept_matches
  }

  fn invariants(before: State, after: State, edit checks: saved_state.Checks) {
    // This can be broken by changing a match, or by changing who is in a case.
    matches_agree = after.matches.all_new_values(
      before.matches,
      saved => saved,
      saved => after.agrees_with(saved),
    )
      and after.cases.all_changes(before.cases, (number, _, _) => {
        after.matches
          .all_by(it => it.mention)
          .under(number)
          .values()
          .all(saved => after.agrees_with(saved))
      })

    checks.guard_rule("a match's parties are one person exactly if it's confirmed", matches_agree)
  }
}

fn State.agrees_with(self, saved: Match) -> Bool {
  first = @cases.get(saved.subject.case_number) else return false
  second = @cases.get(saved.candidate.case_number) else return false
  (first.person(saved.subject.side) == second.person(saved.candidate.side))
    == (saved.verdict is :same)
}
