// Reduces the many ways of typing a Vietnamese name or district to ones that can be compared.
import unicode

// `marked` has the word's accents, and `bare` has none. Neither is for showing to anyone.
pub data Word {
  marked: Text,
  bare: Text,
  follows_apostrophe: Bool = false,
  is_bracketed: Bool = false,
}

// Case, punctuation, invisible characters and Unicode's normal form make no difference to a word's
// letters.
pub fn words(text: Str) -> List<Word> {
  var cleaned = ""
  for c in unicode.lower(unicode.nfkd(text)).chars {
    if unicode.is_default_ignorable(c) { continue }
    if unicode.is_word_char(c) {
      cleaned.push_char(usual_letter(c))
    } else {
      cleaned.add(usual_gap(c))
    }
  }

  var found = List<Word>(), open_brackets = 0
  for spaced in cleaned.split(' ') {
    match spaced {
      "(" => open_brackets += 1
      ")" => if open_brackets > 0 { open_brackets -= 1 }
      else => for i, letters in spaced.split('\'').list().filter(it => not it.is_empty()) {
        word = read_word(letters)
        found.push(Word { ..word, follows_apostrophe: i > 0, is_bracketed: open_brackets > 0 })
      }
    }
  }

  found
}

pub fn bare_words(text: Str) -> List<Text> { words(text).map(word => word.bare) }

// The bare words, with those that apostrophes join kept together, so "H'Hen Niê" has two groups.
pub fn word_groups(text: Str) -> List<List<Text>> {
  var groups = List<List<Text>>()
  for word in words(text.replace(letter_apostrophe, "'")) {
    start = if word.follows_apostrophe { groups.pop() else [] } else { [] }
    groups.push(start + [word.bare])
  }

  groups
}

table usual_gap(c: Char) -> Str {
  '\'' or '’' or '‘' or '`' => "'"
  '('                       => " ( "
  ')'                       => " ) "
  else                      => " "
}

table usual_letter(c: Char) -> Char {
  'ð' or 'ɖ' => 'đ'  // Their capitals look the same, and old documents mix them up.
  'y'        => 'i'  // Mỹ and Mĩ are two spellings of one name.
  else       => c
}

// The tone goes last, since keyboards disagree on which vowel carries it, as in Hòa and Hoà.
fn read_word(letters: Str) -> Word {
  var marked = "", tone = "", bare = ""
  for c in letters.chars {
    if is_tone_mark(c) { tone.push_char(c) } else { marked.push_char(c) }
    if unicode.mark_category(c) is none {
      bare.push_char(if c == 'đ' { 'd' } else { c })
    }
  }

  Word { marked: marked + tone, bare }
}

fn is_tone_mark(c: Char) -> Bool {
  c is '\u{300}' | '\u{301}' | '\u{303}' | '\u{309}' | '\u{323}'
}

// These are spelled as `Word.bare` is.
const titles: [Str] = [
  "ong", "ba", "anh", "chi", "em", "co", "chu", "bac", "cu", "di", "cau", "thim",
]

// The words that a name may consist of. Its spelling can't settle whether the first is a title,
// since Ông and Chu are family names too, so such a name is read both with it and without.
// The first reading has all of its words.
pub fn readings(name: Str) -> List<List<Word>> {
  all = words(name)
  if is_titled(all) { bracketings(all) + bracketings(all[1..]) } else { bracketings(all) }
}

// Whether this one of a name's readings has lost a title, brackets or an initial.
pub fn is_shortened(reading: [Word], all_readings: [List<Word>]) -> Bool {
  all_readings.first() is some(whole) and reading != whole and reading != closed_up(whole)
}

fn is_titled(name: [Word]) -> Bool { name.size > 2 and titles.has(name[0].bare) }

// What's in brackets may be part of the name, or a remark such as "(chồng cũ)".
fn bracketings(name: [Word]) -> List<List<Word>> {
  var found = spellings(name)
  if not name.any(word => word.is_bracketed) { return found }
  outside = name.filter(word => not word.is_bracketed)
  if closed_up(outside).is_empty() { return found }
  found.append(spellings(outside))

  // A remark that comes first may have hidden a title.
  if name[0].is_bracketed and is_titled(outside) { found.append(spellings(outside[1..])) }
  found
}

// An initial may stand for any middle name, so a name is read both with its initials and without.
fn spellings(name: [Word]) -> List<List<Word>> {
  var found = spacings(name)
  found.append(found.filter_map(spaced => without_initials(spaced)))
  found
}

// Returns none if the name has no initials.
fn without_initials(name: [Word]) -> List<Word>? {
  [first, .., last] = name else return none
  middle = name[1..name.size - 1]
  if not middle.any(is_one_letter) { return none }
  [first] + middle.filter(word => not is_one_letter(word)) + [last]
}

fn is_one_letter(word: Word) -> Bool {
  word.bare.char_count() == 1 and word.bare.chars.all(unicode.is_letter)
}

// "H'Hen" may be typed as "H Hen" or as "HHen", so it's read both as two words and as one.
fn spacings(name: [Word]) -> List<List<Word>> {
  closed = closed_up(name)
  if closed == name { [name] } else { [name, closed] }
}

// Unicode counts this apostrophe as a letter.
const letter_apostrophe = "\u{2bc}"

// Joins the words on each side of an apostrophe, and drops any accent that's on no letter.
fn closed_up(name: [Word]) -> List<Word> {
  var closed = List<Word>()
  for word in name {
    bare = word.bare.replace(letter_apostrophe, "")
    if bare.is_empty() { continue }
    marked = word.marked.replace(letter_apostrophe, "")
    if word.follows_apostrophe and closed.pop() is some(start) {
      closed.push(Word { ..start, marked: start.marked + marked, bare: start.bare + bare })
    } else {
      closed.push(Word { ..word, marked, bare })
    }
  }

  closed
}

// Whether `titled` is a title, followed by an untitled name of two or more words.
pub spec fn adds_a_title(plain: [Word], titled: [Word]) -> Bool {
  plain.size >= 2
    and (plain.size == 2 or not titles.has(plain[0].bare))
    and titled.size == plain.size + 1
    and titles.has(titled[0].bare)
    and titled[1..] == plain
}

// The family name and the given name, in either order.
pub fn ends(name: [Word]) -> Text {
  [name.first()?.bare else "", name.last()?.bare else ""].sorted().join(" ")
}

// Names that are alike have a key in common.
pub fn name_keys(name: Str) -> List<Text> {
  claim every key: Text {
    if has_key(name, key) { result.has(key) }
  }

  readings(name).map(reading => ends(reading))
}

pub spec fn has_key(name: Str, key: Str) -> Bool {
  readings(name) returns _
    and any reading in readings(name) { ends(reading) returns _ and ends(reading) == key }
}

pub spec fn share_a_key(a: Str, b: Str) -> Bool {
  any key: Text { has_key(a, key) and has_key(b, key) }
}

// These are spelled as `Word.bare` is, so "huyện" has an i.
const kinds_of_district: [Str] = [
  "thanh pho ", "tp ", "thi xa ", "tx ", "huien ", "h ", "quan ", "q ",
]

// "Quận Đống Đa, Hà Nội" and "dong da" have the same key. It's empty if no district was given.
pub fn district_key(district: Str) -> Text {
  var key = words(district.cut(',').0).map(word => word.bare).join(" ")
  for kind in kinds_of_district { key = Text(key.strip_prefix(kind) else key) }
  if key.strip_prefix("q") is some(number) and number.to_int() is not none { return number }
  key
}

// The same for the parts of an address that `district_key` leaves out. It's empty if there are
// none.
pub fn key_after_comma(address: Str) -> Text {
  rest = address.cut(',').1 else return ""
  rest.split(',').list().map(district_key).filter(key => not key.is_empty()).join(" ")
}

// These are spelled as `Word.bare` is, and run together so that no punctuation matters.
const ways_of_not_knowing: [Str] = ["khongro", "khongbiet", "chuaro", "unknown"]

pub fn says_unknown(district: Str) -> Bool {
  ways_of_not_knowing.has(bare_words(district).join(""))
}

// Whether the name that `district` starts with comes anywhere in `address`. Nothing may mark where
// a name ends and its province begins, so this goes by its number or its first two words.
pub fn mentions_district(address: Str, district: Str) -> Bool {
  head = district[..(district.bytes.find_in(ends_a_district) else district.size)]
  name = address_words(district_key(address_words(head).join(" ")))
  first = name.first() else return false
  start = if first.to_int() is none { name[..min(name.size, 2)].join(" ") } else { first }
  " {address_words(address).join(" ")} ".contains(" {start} ")
}

const ends_a_district = ascii_set(",;-/(")

// A number is a word of its own, so "Q01" and "Q. 1" have the same words.
fn address_words(address: Str) -> List<Text> {
  var spaced = "", was_digit = false
  for c in address.chars {
    if c.is_digit() != was_digit { spaced.push(' ') }
    spaced.push_char(c)
    was_digit = c.is_digit()
  }

  bare_words(spaced).map(word => word.to_int().map(number => "{number}") else word)
}
