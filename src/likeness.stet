// Compares two parties, to find those that a coordinator should look at.
import ../share/terms { BirthYear, Party }
import ./districts
import ./names
import ./spelling { Word }

// The closest comes first.
pub type NameLikeness = same | without_accents | other_accents | other_form | different
pub type Clue = same | close | unknown | different
pub type Strength = strong | possible | weak | unlike
pub data Likeness { name: NameLikeness, birth_year: Clue, district: Clue, strength: Strength }

pub fn compare(a: Party, b: Party) -> Likeness {
  name = compare_names(a.name, b.name)
  birth_year = compare_years(a.birth_year, b.birth_year)
  district = compare_districts(a.district, b.district)
  Likeness { name, birth_year, district, strength: strength(name, birth_year, district) }
}

pub fn may_be_same(a: Party, b: Party) -> Bool {
  // The search looks namesakes up by their keys, so it would miss a pair that had none in common.
  claim if result { names.share_a_key(a.name, b.name) }

  compare(a, b).strength is not :unlike
}

// A new party is compared with those on file, and not the other way round.
pub proof fn it_makes_no_difference_who_called_first(a: Party, b: Party) {
  claim may_be_same(a, b) == may_be_same(b, a)
}

// Rule 8 in NOTES.md.
pub proof fn a_title_loses_no_match(plain: Party, titled: Party, other: Party) {
  require titled.birth_year == plain.birth_year, titled.district == plain.district
  claim if names.adds_a_title(spelling.words(plain.name), spelling.words(titled.name))
      and may_be_same(plain, other) {
    may_be_same(titled, other)
  }
}

table strength(name: NameLikeness, birth_year: Clue, district: Clue) -> Strength {
  :different                | _          | _          => :unlike
  _                         | :different | :different => :unlike
  _                         | :different | _          => :weak
  _                         | _          | :different => :weak
  :same or :without_accents | :same      | :same      => :strong
  _                         | _          | _          => :possible
}

// People move, and callers guess at each other's ages, so one clue never rules a namesake out.
claim every name: NameLikeness {
  every year: Clue {
    every district: Clue {
      (strength(name, year, district) is :unlike)
        == (name is :different or (year is :different and district is :different))
    }
  }
}

// Two names are as alike as their closest readings.
fn compare_names(a: Str, b: Str) -> NameLikeness {
  claim result is :different or names.share_a_key(a, b)
  claim names.readings(a) returns _ and names.readings(b) returns _
  claim (result is not :different) == have_alike_readings(names.readings(a), names.readings(b))

  (readings, others) = (names.readings(a), names.readings(b))
  var closest = NameLikeness.different
  for done, reading in readings {
    invariant (closest is not :different) == have_alike_readings(readings[..done], others)

    for tried, other in others {
      invariant (closest is not :different)
        == (have_alike_readings(readings[..done], others)
          or any it in others[..tried] { are_alike(reading, it) })

      likeness = compare_in_context(reading, readings, other, others)
      prove if likeness is not :different { names.has_key(a, names.ends(reading)) }
      if Int(likeness) < Int(closest) { closest = likeness }
    }
  }

  closest
}

// Compares two readings, given all that each name has. If both leave something out, that may be
// just what tells the two people apart, as in "Ông Lê Nam" and "Bà Lê Nam".
fn compare_in_context(
  a: [Word],
  all_of_a: [List<Word>],
  b: [Word],
  all_of_b: [List<Word>],
) -> NameLikeness {
  likeness = compare_readings(a, b)
  if likeness is :different { return :different }
  are_both_shortened = names.is_shortened(a, all_of_a) and names.is_shortened(b, all_of_b)
  if are_both_shortened { :other_form } else { likeness }
}

fn compare_readings(a: [Word], b: [Word]) -> NameLikeness {
  claim (result is not :different) == are_alike(a, b)
  claim result is :different
    or (names.ends(a) returns _ and names.ends(b) returns _ and names.ends(a) == names.ends(b))

  if names.ends(a) != names.ends(b) { return :different }
  (bare_a, bare_b) = (a.map(word => word.bare), b.map(word => word.bare))
  if bare_a == bare_b {
    if a.map(word => word.marked) == b.map(word => word.marked) { return :same }
    for i, word in a {
      if accents_clash(word, b[i]) { return :other_accents }
    }

    return :without_accents
  }

  one_has_the_other = bare_a.all(word => bare_b.has(word)) or bare_b.all(word => bare_a.has(word))
  if one_has_the_other { :other_form } else { :different }
}

fn accents_clash(a: Word, b: Word) -> Bool {
  a.marked != b.marked and a.marked != a.bare and b.marked != b.bare
}

// A year either way is close, since an age may be counted from conception or by the lunar calendar.
fn compare_years(a: BirthYear?, b: BirthYear?) -> Clue {
  (some(first), some(second)) = (a, b) else return :unknown
  match (first - second).abs() {
    0 => :same
    1 => :close
    else => :different
  }
}

fn compare_districts(a: Str, b: Str) -> Clue {
  (first, second) = (districts.key_of(a), districts.key_of(b))
  if first.is_empty() or second.is_empty() { return :unknown }
  if districts.says_unknown(a) or districts.says_unknown(b) { return :unknown }
  if first == second and not districts.differ_after_comma(a, b) { return :same }
  if districts.keys_start_alike(first, second) { return :close }

  // Each may have its province in another spelling, or one may be a whole address.
  if districts.mentions(a, b) or districts.mentions(b, a) { :close } else { :different }
}

// ## Words for the claims above

spec fn have_alike_readings(some_readings: [List<Word>], others: [List<Word>]) -> Bool {
  any reading in some_readings {
    any other in others { are_alike(reading, other) }
  }
}

// The same family and given names, in either order, and one has all of the other's middle names.
spec fn are_alike(a: [Word], b: [Word]) -> Bool {
  names.ends(a) == names.ends(b) and (has_every_word(a, b) or has_every_word(b, a))
}

spec fn has_every_word(long: [Word], short: [Word]) -> Bool {
  every word in short {
    any it in long { it.bare == word.bare }
  }
}
