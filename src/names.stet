// The ways that a name may be read, and the keys by which its namesakes are looked up.
import unicode
import ./spelling { Word, closed_up, words }

// These are spelled as `Word.bare` is.
const titles: [Str] = [
  "ong", "ba", "anh", "chi", "em", "co", "chu", "bac", "cu", "di", "cau", "thim",
]

// The words that a name may consist of. Its spelling can't settle whether the first is a title,
// since Ông and Chu are family names too, so such a name is read both with it and without.
// The first reading has all of its words.
pub fn readings(name: Str) -> List<List<Word>> {
  all = words(name)
  if is_titled(all) { bracketings(all) + bracketings(all[1..]) } else { bracketings(all) }
}

// Whether this one of a name's readings has lost a title, brackets or an initial.
pub fn is_shortened(reading: [Word], all_readings: [List<Word>]) -> Bool {
  all_readings.first() is some(whole) and reading != whole and reading != closed_up(whole)
}

fn is_titled(name: [Word]) -> Bool { name.size > 2 and titles.has(name[0].bare) }

// What's in brackets may be part of the name, or a remark such as "(chồng cũ)".
fn bracketings(name: [Word]) -> List<List<Word>> {
  var found = spellings(name)
  if not name.any(word => word.is_bracketed) { return found }
  outside = name.filter(word => not word.is_bracketed)
  if closed_up(outside).is_empty() { return found }
  found.append(spellings(outside))

  // A remark that comes first may have hidden a title.
  if name[0].is_bracketed and is_titled(outside) { found.append(spellings(outside[1..])) }
  found
}

// An initial may stand for any middle name, so a name is read both with its initials and without.
fn spellings(name: [Word]) -> List<List<Word>> {
  var found = spacings(name)
  found.append(found.filter_map(spaced => without_initials(spaced)))
  found
}

// Returns none if the name has no initials.
fn without_initials(name: [Word]) -> List<Word>? {
  [first, .., last] = name else return none
  middle = name[1..name.size - 1]
  if not middle.any(is_one_letter) { return none }
  [first] + middle.filter(word => not is_one_letter(word)) + [last]
}

fn is_one_letter(word: Word) -> Bool {
  word.bare.char_count() == 1 and word.bare.chars.all(unicode.is_letter)
}

// "H'Hen" is read both as two words and as one.
fn spacings(name: [Word]) -> List<List<Word>> {
  closed = closed_up(name)
  if closed == name { [name] } else { [name, closed] }
}

// The family name and the given name, in either order.
pub fn ends(name: [Word]) -> Text {
  [name.first()?.bare else "", name.last()?.bare else ""].sorted().join(" ")
}

// Names that are alike have a key in common.
pub fn keys_of(name: Str) -> List<Text> {
  claim every key: Text {
    if has_key(name, key) { result.has(key) }
  }

  readings(name).map(reading => ends(reading))
}

// ## Words for claims

pub spec fn has_key(name: Str, key: Str) -> Bool {
  readings(name) returns _
    and any reading in readings(name) { ends(reading) returns _ and ends(reading) == key }
}

pub spec fn share_a_key(a: Str, b: Str) -> Bool {
  any key: Text { has_key(a, key) and has_key(b, key) }
}

// Whether `titled` is a title, followed by an untitled name of two or more words.
pub spec fn adds_a_title(plain: [Word], titled: [Word]) -> Bool {
  plain.size >= 2
    and (plain.size == 2 or not titles.has(plain[0].bare))
    and titled.size == plain.size + 1
    and titles.has(titled[0].bare)
    and titled[1..] == plain
}
