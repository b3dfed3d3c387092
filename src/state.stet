// What the server saves, and the rules that it follows. Rows are held in memory, and each change is
// synced to a log on disk before the reply is sent.
import server/members
import server/private_rows { Private }
import server/saved_state
import server/store
import ./case { Case, CaseIndexes, Inquiry, Match, MatchIndexes }
import ./roles { Role }

// A form shows the message that follows each `where`.
pub type UserName = Text
  where not it.is_blank() and it.char_count() <= 100, "Enter a name of up to 100 characters."

pub type State {
  // By user id. Show these to others, and not email addresses.
  pub names: store.Table<Text, UserName> = store.Table(),
  pub cases: store.Table<Int, Case, store.InMemory, CaseIndexes> = store.Table(),  // by number
  pub inquiries: store.Table<Int, Private<Inquiry>> = store.Table(),               // by case
  pub matches: store.Table<Text, Match, store.InMemory, MatchIndexes> = store.Table(),
}

pub State is store.Tables

pub const database = saved_state.Database<State>.new()

// Users sign in with an email address that they've shown is theirs. Their session is in a cookie.
pub const store_options: saved_state.Options = saved_state.Options {
  members: members.Options {
    token_transport: :cookie,
    names: :confirmed_emails,
    // So that a coordinator who leaves can be removed by another.
    top_role: Role.coordinator.rank(),
  },
}

pub State is saved_state.Stored {
  keeps_members = true
  keeps_jobs = true
  staff_role = Role.coordinator.rank()  // The lowest rank for an export that takes `Staff`.

  // This runs after every change, whichever mutation, job or sign-up made it. If a rule is broken,
  // nothing is saved. To add a rule, copy one of these, and test it in state.tests.
  fn rules(before: State, after: State, edit tx: saved_state.Tx) {
    // A new table won't compile until it's listed here. Give it a rule, or write `name: _`.
    State { names, cases, inquiries: _, matches } = after

    only_own_name = names.all_changes(before.names, (member_id, _, _) => member_id == tx.user_id)
    tx.guard_rule(
      "only a coordinator can set someone else's name",
      only_own_name or tx.role >= Role.coordinator.rank(),
    )

    cases_stay = cases.all_changes(before.cases, (_, _, case) => case is not none)
    kept_cases = tx.keeps_rule("no case is ever deleted", cases_stay)
    proved require kept_cases

    is_coordinator = tx.role >= Role.coordinator.rank()
    decided_properly = matches.all_changes(before.matches, (_, _, saved) => {
      saved is some(changed) and (changed.verdict is :unreviewed or is_coordinator)
    })

    kept_matches =
      tx.keeps_rule("only a coordinator decides a match, and none is deleted", decided_properly)
    proved require kept_matches
  }
}
