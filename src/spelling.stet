// Reduces the many ways of typing a Vietnamese word to ones that can be compared.
import unicode

// `marked` has the word's accents, and `bare` has none. Neither is for showing to anyone.
pub data Word {
  marked: Text,
  bare: Text,
  follows_apostrophe: Bool = false,
  is_bracketed: Bool = false,
}

// Case, punctuation, invisible characters and Unicode's normal form make no difference to a word's
// letters.
pub fn words(text: Str) -> List<Word> {
  var cleaned = ""
  for c in unicode.lower(unicode.nfkd(text)).chars {
    if unicode.is_default_ignorable(c) { continue }
    if unicode.is_word_char(c) {
      cleaned.push_char(usual_letter(c))
    } else {
      cleaned.add(usual_gap(c))
    }
  }

  var found = List<Word>(), open_brackets = 0
  for spaced in cleaned.split(' ') {
    match spaced {
      "(" => open_brackets += 1
      ")" => if open_brackets > 0 { open_brackets -= 1 }
      else => for i, letters in spaced.split('\'').list().filter(it => not it.is_empty()) {
        word = read_word(letters)
        found.push(Word { ..word, follows_apostrophe: i > 0, is_bracketed: open_brackets > 0 })
      }
    }
  }

  found
}

pub fn bare_words(text: Str) -> List<Text> { words(text).map(word => word.bare) }

fn usual_gap(c: Char) -> Str {
  match c {
    '(' => " ( "
    ')' => " ) "
    else => if is_apostrophe(c) { "'" } else { " " }
  }
}

table usual_letter(c: Char) -> Char {
  'ð' or 'ɖ' => 'đ'  // Their capitals look the same, and old documents mix them up.
  'y'        => 'i'  // Mỹ and Mĩ are two spellings of one name.
  else       => c
}

// The tone goes last, since keyboards disagree on which vowel carries it, as in Hòa and Hoà.
fn read_word(letters: Str) -> Word {
  var marked = "", tone = "", bare = ""
  for c in letters.chars {
    if is_tone_mark(c) { tone.push_char(c) } else { marked.push_char(c) }
    if unicode.mark_category(c) is none {
      bare.push_char(if c == 'đ' { 'd' } else { c })
    }
  }

  Word { marked: marked + tone, bare }
}

fn is_tone_mark(c: Char) -> Bool {
  c is '\u{300}' | '\u{301}' | '\u{303}' | '\u{309}' | '\u{323}'
}

// ## Apostrophes
// "H'Hen" may also be typed as "H Hen" or as "HHen". So `words` reads it as two words, and marks
// the second, and what's below lets a name or a search read it as one too.

fn is_apostrophe(c: Char) -> Bool { c is '\'' | '’' | '‘' | '`' }

// Unicode counts this one as a letter, so `words` leaves it inside its word.
const letter_apostrophe = "\u{2bc}"

// Joins the words on each side of an apostrophe, and drops any accent that's on no letter.
pub fn closed_up(name: [Word]) -> List<Word> {
  var closed = List<Word>()
  for word in name {
    bare = word.bare.replace(letter_apostrophe, "")
    if bare.is_empty() { continue }
    marked = word.marked.replace(letter_apostrophe, "")
    if word.follows_apostrophe and closed.pop() is some(start) {
      closed.push(Word { ..start, marked: start.marked + marked, bare: start.bare + bare })
    } else {
      closed.push(Word { ..word, marked, bare })
    }
  }

  closed
}

// The bare words that apostrophes join, or else a single one. "H'Hen Niê" has two compounds.
pub type Compound { parts: List<Text> }

pub fn compounds(text: Str) -> List<Compound> {
  var found = List<Compound>()
  for word in words(text.replace(letter_apostrophe, "'")) {
    if not word.follows_apostrophe { found.push(Compound { parts: [] }) }
    found[found.size - 1].parts.push(word.bare)
  }

  found
}

pub fn Compound.whole(self) -> Text { @parts.join("") }

// Every word that a search may find in this text, which has each compound both in parts and whole.
pub fn findable_words(text: Str) -> List<Text> {
  var found = List<Text>()
  for compound in compounds(text) {
    found.extend(compound.parts)
    if compound.parts.size > 1 { found.push(compound.whole()) }
  }

  found
}

// Whether each of its parts starts one of these words, or else the whole of it does.
pub fn Compound.is_found_in(self, findable: [Text]) -> Bool {
  @parts.all(part => starts_any(part, findable)) or starts_any(@whole(), findable)
}

fn starts_any(typed: Str, findable: [Text]) -> Bool { findable.any(it => it.starts_with(typed)) }
