// Tries the ways of writing a name against each other, through the search that finds namesakes.
import random
import ../share/terms { Party, Side }
import ./case { Case, Mention }
import ./namesakes
import ./state { State }

const listed_titles: [(Str, Str)] = [
  ("Ông", "ong"), ("Bà", "ba"), ("Anh", "anh"), ("Chị", "chi"), ("Em", "em"), ("Cô", "co"),
  ("Chú", "chu"), ("Bác", "bac"), ("Cụ", "cu"), ("Dì", "di"), ("Cậu", "cau"), ("Thím", "thim"),
]

fn add_case(edit db: State, caller: Str, opponent: Str) {
  number = db.cases.size() + 1
  db.cases.insert(number, Case {
    caller: Party { name: caller },
    opponent: Party { name: opponent },
    caller_id: "caller {number}",
    opponent_id: "opponent {number}",
    topic: :land,
    recorded_by: "hoa",
    recorded_at: Moment.epoch(),
  })
}

fn finds(typed: Str, on_file: Str) -> Bool {
  var db = State {}
  add_case(edit db, on_file, on_file)
  namesakes.lookalikes(db, Party { name: typed }).map(mention => mention.side) == Side.all
}

test "a title before either name, or before both, never loses a match" {
  (one, other) = each(
    ("Lê Nam", "Lê Nam"),
    ("Lê Nam", "Nam Le"),
    ("Lê Nam", "Lê Văn Nam"),
    ("Trần Văn Hùng", "Trần Văn Hưng"),
    ("Nguyễn Thị Lan Anh", "Nguyễn Anh"),
    ("Tôn Nữ Thị Kim Chi", "Ton Nu Kim Chi"),
  )
  var prefixes: List<Text> = [""]
  for (marked, bare) in listed_titles { prefixes.extend(["{marked} ", "{bare.upper_ascii()}. "]) }
  for first in prefixes {
    for second in prefixes {
      expect finds(first + one, second + other) and finds(second + other, first + one)
    }
  }
}

// Each of these lists has several ways of typing one thing.
const apostrophes: [Str] = ["'", "’", "‘", "`", "\u{2bc}", ""]
const capital_ds: [Str] = ["Đ", "\u{d0}", "\u{189}", "D"]
const gaps: [Str] = [" ", "  ", ". ", "-", " \u{301} ", "´ "]
const edges: [Str] = ["", ".", "'", " \u{323} ", "´ "]

fn draw(ways: [Str], edit rng: random.Rng) -> Text { ways[rng.below(ways.size)] }

fn type_somehow(name: [Str], edit rng: random.Rng) -> Text {
  ordered = if rng.below(2) == 0 { name.map(word => word) } else { name.reversed() }
  typed = ordered.join(draw(gaps, edit rng))
    .replace("'", draw(apostrophes, edit rng))
    .replace("Đ", draw(capital_ds, edit rng))
  draw(["", "Chị "], edit rng) + draw(edges, edit rng) + typed + draw(edges, edit rng)
}

test "no punctuation, stray accent or order hides a name, or makes it another's" (seed: u32) {
  names: [[Str]] = [["H'Hen", "Niê"], ["H'Đăng", "Niê"], ["Đinh", "Văn", "K'Rể"], ["Đỗ", "Nam"]]
  var rng = random.new(seed)
  for i, one in names {
    for j, other in names {
      (typed, on_file) = (type_somehow(one, edit rng), type_somehow(other, edit rng))
      if i == j { expect finds(typed, on_file) }
      if i != j { expect not finds(one.join(" "), on_file) }
    }
  }
}

test "an apostrophe may also be typed as a space" {
  expect finds("H'Hen Niê", each("H Hen Nie", "H' Hen Niê", "H´Hen Niê"))
}

// A slow, plain model of the rule in NOTES.md. It's told each name's words, and has no index.
data PlainName { typed: Text, bare: List<Text> }

fn PlainName.counts_as(self) -> List<List<Text>> {
  is_titled = @bare.size >= 3 and listed_titles.any(title => title.1 == @bare[0])
  if is_titled { [@bare, @bare[1..]] } else { [@bare] }
}

fn is_short_for(short: [Text], long: [Text]) -> Bool {
  (first, last) = (short.first(), short.last())
  [(first, last), (last, first)].has((long.first(), long.last()))
    and short.all(word => long.has(word))
}

fn PlainName.is_like(self, other: PlainName) -> Bool {
  @counts_as().any(a => other.counts_as().any(b => is_short_for(a, b) or is_short_for(b, a)))
}

// The first release read each name in just one way. Whatever was alike then has to stay alike.
fn PlainName.was_always_like(self, other: PlainName) -> Bool {
  (a, b) = (@in_first_release(), other.in_first_release())
  is_short_for(a, b) or is_short_for(b, a)
}

fn PlainName.in_first_release(self) -> List<Text> {
  if @bare.size > 3 and @bare[0] is "ong" | "ba" | "anh" | "chi" { @bare[1..] } else { @bare }
}

fn draw_name(vocabulary: [(Str, Str)], edit rng: random.Rng) -> PlainName {
  drawn = List.filled_by(1 + rng.below(5), _ => vocabulary[rng.below(vocabulary.size)])
  PlainName { typed: drawn.map(word => word.0).join(" "), bare: drawn.map(word => Text(word.1)) }
}

test "the search finds just the namesakes that the model does, each once" (seed: u32) {
  var rng = random.new(seed), db = State {}, on_file = List<(Mention, PlainName)>()

  // There are few words, so that names often meet. Any of them may come anywhere in a name.
  var vocabulary: List<(Str, Str)> = [("Lê", "le"), ("Hà", "ha"), ("Mợ", "mo")]
  for _ in 0..2 {
    vocabulary.push(listed_titles[rng.below(listed_titles.size)])
  }

  for case_number in 1..=15 {
    (caller, opponent) = (draw_name(vocabulary, edit rng), draw_name(vocabulary, edit rng))
    add_case(edit db, caller.typed, opponent.typed)
    on_file.push((Mention { case_number, side: :caller }, caller))
    on_file.push((Mention { case_number, side: :opponent }, opponent))
  }

  for (_, name) in on_file {
    found = namesakes.lookalikes(db, Party { name: name.typed })
    for (mention, other) in on_file {
      if name.was_always_like(other) { expect found.has(mention) }
      expect found.count(it => it == mention) == if name.is_like(other) { 1 } else { 0 }
    }
  }
}
