// What the server saves. Rows are held in memory, and each change is synced to a log on disk before
// the reply is sent.
part checked_rules
part proved_rules
part state_rules

import server/members
import server/private_rows { Private }
import server/saved_state
import server/store
import ../share/sign_in_limits
import ../share/terms { Party, max_opponents, side_at }
import ./case {
  Case, CaseIndexes, Event, FormerParty, Happening, Inquiry, Match, MatchIndexes, Mention, Note,
}
import ./conflicts { holders_are_clear }
import ./identity
import ./on_file { keeps_dismissals_founded, matches_agree, overlooks_nobody_new }
import ./returning
import ./roles { Role }

// A form shows the message that follows each `where`.
pub type UserName = Text
  where not it.is_blank() and it.char_count() <= 100, "Enter a name of up to 100 characters."

pub type State {
  // By user id. Show these to others, and not email addresses.
  pub names: store.Table<Text, UserName> = store.Table(),
  pub advisers: store.Table<Text, Moment> = store.Table(),  // When each became one, by user id.
  pub cases: store.Table<Int, Case, store.InMemory, CaseIndexes> = store.Table(),  // by number
  pub inquiries: store.Table<Int, Private<Inquiry>> = store.Table(),  // by case
  pub notes: store.Table<(Int, Text), Private<Note>> = store.Table(),  // by case and id
  pub history: store.Table<(Int, Text), Event> = store.Table(),  // by case and id
  pub matches: store.Table<Text, Match, store.InMemory, MatchIndexes> = store.Table(),

  // When an adviser lost a case to a conflict, by adviser and case, until they've seen that they
  // did.
  pub withdrawals: store.Table<(Text, Int), Moment> = store.Table(),
}

pub State is store.Tables

pub const database = saved_state.Database<State>.new()

// Users sign in with an email address that they've shown is theirs. Their session is in a cookie.
pub const store_options: saved_state.Options = saved_state.Options {
  members: members.Options {
    token_transport: :cookie,
    names: :confirmed_emails,
    idle_timeout: sign_in_limits.max_time_unused,
    lifetime: sign_in_limits.max_time_signed_in,
    // So that a coordinator who leaves can be removed by another.
    top_role: Role.coordinator.rank(),
  },
}
