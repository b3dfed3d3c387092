// What people enter about a case. A form shows the message that follows each `where`.

pub type PartyName = Text
  where not it.is_blank() and it.char_count() <= 100, "Enter a name of up to 100 characters."

pub type BirthYear = Int where 1900 <= it <= 9999, "Enter a year of four digits, from 1900 on."
pub type District = Text where it.char_count() <= 80, "Keep the district to 80 characters."

// A caller or an opposing party, as one call described them. Callers often know nothing of the
// other side but a name, and a company has no birth year.
pub data Party { name: PartyName, birth_year: BirthYear? = none, district: District = "" }

pub type Side = caller | opponent

// A party is known by their place in a case. The opposing parties count from 1, in the order
// entered.
pub const caller_place = 0

pub fn side_at(place: Int) -> Side {
  if place == caller_place { :caller } else { :opponent }
}

pub const max_opponents = 8

pub data Opponent { key place: Int, party: Party }

// A form's new row has this place or a lower one, which no saved party can have. The server then
// gives it the next real one.
pub const unsaved_place = -1

// What a case says while it has no opposing party.
pub type Absence = nobody | name_not_known

pub type Topic = land | family | work | debt | inheritance | housing | other

pub type Question = Text
  where not it.is_blank() and it.char_count() <= 1_000,
    "Enter a question of up to 1,000 characters."

pub type Phone = Text where it.char_count() <= 30, "Keep the phone number to 30 characters."

pub type NoteText = Text
  where not it.is_blank() and it.char_count() <= 10_000, "Enter a note of up to 10,000 characters."

// The desk sees how a case ended, so this is a choice and not the adviser's own words.
pub type Outcome = advised | referred | unreachable
