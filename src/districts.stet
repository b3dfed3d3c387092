// Reads a district, which may be written as anything from a number to a whole address.
import ./spelling { bare_words }

// These are spelled as `Word.bare` is, so "huyện" has an i.
const kinds_of_district: [Str] = [
  "thanh pho ", "tp ", "thi xa ", "tx ", "huien ", "h ", "quan ", "q ",
]

// "Quận Đống Đa, Hà Nội" and "dong da" have the same key. It's empty if no district was given.
// Only a comma ends it, since other marks may be inside a name, as in "Phan Rang - Tháp Chàm", and
// a key that was cut short could have two districts called the same.
pub fn key_of(district: Str) -> Text {
  var key = bare_words(district.cut(',').0).join(" ")
  for kind in kinds_of_district { key = Text(key.strip_prefix(kind) else key) }
  if key.strip_prefix("q") is some(number) and number.to_int() is not none { return number }
  key
}

// Whether two keys are the same, or one only goes on further, as that of "Đống Đa - Hà Nội" does.
pub fn keys_start_alike(a: Str, b: Str) -> Bool {
  a == b or a.starts_with("{b} ") or b.starts_with("{a} ")
}

// What comes first may be a ward or a province, or a name that two provinces have. So two addresses
// with one key may still be told apart, if both go on.
pub fn differ_after_comma(a: Str, b: Str) -> Bool {
  (rest_of_a, rest_of_b) = (key_after_comma(a), key_after_comma(b))
  not rest_of_a.is_empty() and not rest_of_b.is_empty() and rest_of_a != rest_of_b
}

// It's empty if nothing follows a comma.
fn key_after_comma(address: Str) -> Text {
  rest = address.cut(',').1 else return ""
  rest.split(',').list().map(key_of).filter(key => not key.is_empty()).join(" ")
}

// These are spelled as `Word.bare` is, and run together so that no punctuation matters.
const ways_of_not_knowing: [Str] = ["khongro", "khongbiet", "chuaro", "unknown"]

pub fn says_unknown(district: Str) -> Bool {
  ways_of_not_knowing.has(bare_words(district).join(""))
}

// `mentions` can stop at more marks than `key_of` does. It only ever makes two districts similar,
// so stopping too soon costs at most a needless review.
const may_end_a_name = ascii_set(",;-/(")

// Whether the name that `district` starts with comes anywhere in `address`. Nothing may mark where
// a name ends and its province begins, so this goes by its number or its first two words.
pub fn mentions(address: Str, district: Str) -> Bool {
  head = district[..(district.bytes.find_in(may_end_a_name) else district.size)]
  name = address_words(key_of(address_words(head).join(" ")))
  first = name.first() else return false
  start = if first.to_int() is none { name[..min(name.size, 2)].join(" ") } else { first }
  " {address_words(address).join(" ")} ".contains(" {start} ")
}

// A number is a word of its own, so "Q01" and "Q. 1" have the same words.
fn address_words(address: Str) -> List<Text> {
  var spaced = "", was_digit = false
  for c in address.chars {
    if c.is_digit() != was_digit { spaced.push(' ') }
    spaced.push_char(c)
    was_digit = c.is_digit()
  }

  bare_words(spaced).map(word => word.to_int().map(number => "{number}") else word)
}
