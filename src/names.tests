// Tries the ways of writing a name against each other, through the search that finds namesakes.
import random
import ../share/terms { Party }
import ./case { Case, Mention, Opposing }
import ./likeness
import ./namesakes
import ./state { State }

const listed_titles: [(Str, Str)] = [
  ("Ông", "ong"), ("Bà", "ba"), ("Anh", "anh"), ("Chị", "chi"), ("Em", "em"), ("Cô", "co"),
  ("Chú", "chu"), ("Bác", "bac"), ("Cụ", "cu"), ("Dì", "di"), ("Cậu", "cau"), ("Thím", "thim"),
]

fn add_case(edit db: State, caller: Str, opponent: Str) {
  number = db.cases.size() + 1
  db.cases.insert(number, Case {
    caller: Party { name: caller },
    caller_id: "caller {number}",
    opposing: [Opposing { party: Party { name: opponent }, person: "opponent {number}" }],
    topic: :land,
    recorded_by: "hoa",
    recorded_at: Moment.epoch(),
  })
}

fn finds(typed: Str, on_file: Str) -> Bool {
  var db = State {}
  add_case(edit db, on_file, on_file)
  namesakes.lookalikes(db, Party { name: typed }).map(mention => mention.place) == [0, 1]
}

test "a title before either name, or before both, never loses a match" {
  (one, other) = each(
    ("Lê Nam", "Lê Nam"),
    ("Lê Nam", "Nam Le"),
    ("Lê Nam", "Lê Văn Nam"),
    ("Trần Văn Hùng", "Trần Văn Hưng"),
    ("Nguyễn Thị Lan Anh", "Nguyễn Anh"),
    ("Tôn Nữ Thị Kim Chi", "Ton Nu Kim Chi"),
  )
  var prefixes: List<Text> = [""]
  for (marked, bare) in listed_titles { prefixes.extend(["{marked} ", "{bare.upper_ascii()}. "]) }
  for first in prefixes {
    for second in prefixes {
      expect finds(first + one, second + other) and finds(second + other, first + one)
    }
  }
}

// Each of these lists has several ways of typing one thing.
const apostrophes: [Str] = ["'", "’", "‘", "`", "\u{2bc}", ""]
const capital_ds: [Str] = ["Đ", "\u{d0}", "\u{189}", "D"]
const gaps: [Str] = [" ", "  ", ". ", "-", " \u{301} ", "´ "]
const edges: [Str] = ["", ".", "'", " \u{323} ", "´ "]

fn draw(ways: [Str], edit rng: random.Rng) -> Text { ways[rng.below(ways.size)] }

fn type_somehow(name: [Str], edit rng: random.Rng) -> Text {
  ordered = if rng.below(2) == 0 { name.map(word => word) } else { name.reversed() }
  typed = ordered.join(draw(gaps, edit rng))
    .replace("'", draw(apostrophes, edit rng))
    .replace("Đ", draw(capital_ds, edit rng))
  draw(["", "Chị "], edit rng) + draw(edges, edit rng) + typed + draw(edges, edit rng)
}

test "no punctuation, stray accent or order hides a name, or makes it another's" (seed: u32) {
  names: [[Str]] = [["H'Hen", "Niê"], ["H'Đăng", "Niê"], ["Đinh", "Văn", "K'Rể"], ["Đỗ", "Nam"]]
  var rng = random.new(seed)
  for i, one in names {
    for j, other in names {
      (typed, on_file) = (type_somehow(one, edit rng), type_somehow(other, edit rng))
      if i == j { expect finds(typed, on_file) }
      if i != j { expect not finds(one.join(" "), on_file) }
    }
  }
}

test "an apostrophe may also be typed as a space" {
  expect finds("H'Hen Niê", each("H Hen Nie", "H' Hen Niê", "H´Hen Niê"))
}

const remarks: [Str] = [
  "(chồng cũ)",
  "(Tèo)",
  "( anh họ, ở Mỹ )",
  "(con ông Ba (đã mất) ở quê)",
  "（Tèo）",
  "()",
  "(A.)",
]

// The name with some of its middle names cut to a letter, and perhaps with remarks and a title.
fn jot_down(name: [Str], percent_cut: Int, edit rng: random.Rng) -> Text {
  var parts = List<Text>()
  for i, word in name {
    is_cut = 0 < i < name.size - 1 and rng.below(100) < percent_cut
    parts.push(if is_cut { "{word.chars.list()[0]}{draw(["", "."], edit rng)}" } else { word })
  }

  if rng.below(2) == 0 {
    parts.insert(0, listed_titles[rng.below(listed_titles.size)].0)
  }

  for _ in 0..rng.below(3) {
    parts.insert(rng.below(parts.size + 1), draw(remarks, edit rng))
  }

  parts.join(" ").replace(" (", draw([" (", "("], edit rng))
}

test "no mix of remarks, initials and a title hides a name, or makes it another's" (seed: u32) {
  names: [[Str]] = [
    ["Trần", "Văn", "Hùng"],
    ["Nguyễn", "Thị", "Ánh", "Lan"],
    ["Lê", "Nam"],
    ["Chu", "Đức", "Ý"],
  ]
  var rng = random.new(seed)
  for i, one in names {
    jotted = jot_down(one, 50, edit rng)

    // Two that each keep a different middle name aren't alike, so the second has all or none cut.
    for percent_cut in [0, 100] { expect finds(jotted, jot_down(one, percent_cut, edit rng)) }
    for j, other in names {
      expect finds(jotted, other.join(" ")) == (i == j)
      expect finds(other.join(" "), jotted) == (i == j)
    }
  }
}

test "a bracket that's never closed runs to the end, and one that's never opened is a gap" {
  expect finds(each("Trần Văn Hùng (chồng cũ", "Trần) Văn Hùng (Tèo)"), "Trần Văn Hùng")
}

test "only a letter is an initial, and only between two other words" {
  expect not finds("Công ty 1 Hà Nội", "Công ty 2 Hà Nội")
  expect not finds(each("T. Văn Hùng", "Ông T. Văn Hùng", "Văn Hùng T."), "Văn Hùng")
}

test "a name that's all in brackets isn't read as having no words" {
  expect not finds(each("(chồng cũ)", "(chồng cũ) \u{301}"), "?")
}

// A slow, plain model of the rules for names in README.md and NOTES.md. It's told each name's
// words, and has no index.
data PlainWord { bare: Text, is_bracketed: Bool }
data PlainName { typed: Text, words: List<PlainWord> }

fn PlainName.bare(self) -> List<Text> { @words.map(word => word.bare) }

fn has_title(name: [PlainWord]) -> Bool {
  name.size >= 3 and listed_titles.any(title => title.1 == name[0].bare)
}

fn PlainName.counts_as(self) -> List<List<Text>> {
  var forms: List<List<PlainWord>> = [@words]
  if has_title(@words) { forms.push(@words[1..]) }
  for form in copy forms {
    outside = form.filter(word => not word.is_bracketed)
    if not outside.is_empty() { forms.push(outside) }
    if form[0].is_bracketed and has_title(outside) { forms.push(outside[1..]) }
  }

  var counted = List<List<Text>>()
  for form in forms {
    var short = List<Text>()
    for i, word in form {
      if i == 0 or i == form.size - 1 or word.bare.size > 1 { short.push(word.bare) }
    }

    counted.extend([form.map(word => word.bare), short])
  }

  counted
}

fn is_short_for(short: [Text], long: [Text]) -> Bool {
  (first, last) = (short.first(), short.last())
  [(first, last), (last, first)].has((long.first(), long.last()))
    and short.all(word => long.has(word))
}

fn PlainName.is_like(self, other: PlainName) -> Bool {
  @counts_as().any(a => other.counts_as().any(b => is_short_for(a, b) or is_short_for(b, a)))
}

// The first release read each name in just one way. Whatever was alike then has to stay alike.
fn PlainName.was_always_like(self, other: PlainName) -> Bool {
  (a, b) = (@in_first_release(), other.in_first_release())
  is_short_for(a, b) or is_short_for(b, a)
}

fn PlainName.in_first_release(self) -> List<Text> {
  bare = @bare()
  if bare.size > 3 and bare[0] is "ong" | "ba" | "anh" | "chi" { bare[1..] } else { bare }
}

fn draw_name(vocabulary: [(Str, Str)], edit rng: random.Rng) -> PlainName {
  var typed = List<Text>(), words = List<PlainWord>()
  for _ in 0..=rng.below(5) {
    ((marked, bare), is_bracketed) = (vocabulary[rng.below(vocabulary.size)], rng.below(6) == 0)
    typed.push(if is_bracketed { "({marked})" } else { marked })
    words.push(PlainWord { bare, is_bracketed })
  }

  PlainName { typed: typed.join(" "), words }
}

test "the search finds just the namesakes that the model does, each once" (seed: u32) {
  var rng = random.new(seed), db = State {}, on_file = List<(Mention, PlainName)>()

  // There are few words, so that names often meet. Any of them may come anywhere in a name.
  var vocabulary: List<(Str, Str)> = [("Lê", "le"), ("Hà", "ha"), ("Mợ", "mo"), ("Đ.", "d")]
  for _ in 0..2 {
    vocabulary.push(listed_titles[rng.below(listed_titles.size)])
  }

  for case_number in 1..=15 {
    (caller, opponent) = (draw_name(vocabulary, edit rng), draw_name(vocabulary, edit rng))
    add_case(edit db, caller.typed, opponent.typed)
    on_file.push((Mention { case_number, place: 0 }, caller))
    on_file.push((Mention { case_number, place: 1 }, opponent))
  }

  for (_, name) in on_file {
    found = namesakes.lookalikes(db, Party { name: name.typed })
    for (mention, other) in on_file {
      if name.was_always_like(other) { expect found.has(mention) }
      if not has_title(name.words) and name.words.size >= 2 and found.has(mention) {
        expect finds("Cô {name.typed}", other.typed)
      }

      expect found.count(it => it == mention) == if name.is_like(other) { 1 } else { 0 }
    }
  }
}

test "two names have the same letters just if one, with nothing left out, is a form of the other" (
  seed: u32,
) {
  vocabulary = [("Lê", "le"), ("Hà", "ha"), ("Ông", "ong"), ("Bà", "ba"), ("Đ.", "d"), ("M.", "m")]
  var rng = random.new(seed)
  names = List.filled_by(30, _ => draw_name(vocabulary, edit rng))
  for one in names {
    for other in names {
      said = likeness.compare(Party { name: one.typed }, Party { name: other.typed }).name
      if one.counts_as().has(other.bare()) or other.counts_as().has(one.bare()) {
        expect said is :same
      } else {
        expect said == if one.is_like(other) { :other_form } else { :different }
      }
    }
  }
}
