import random
import unicode

fn name_clue(a: Str, b: Str) -> NameLikeness {
  likeness = compare(Party { name: a }, Party { name: b }).name

  // The search finds namesakes by their keys, so it would miss a pair that had none in common.
  if likeness is not :different {
    expect names.keys_of(a).any(key => names.keys_of(b).has(key))
  }

  likeness
}

test "case, spacing and the way that accents are typed make no difference" {
  expect name_clue("Nguyễn Văn An", "  NGUYỄN  văn\u{a0}An. ") is :same
  expect name_clue("Nguyễn Văn An", "Nguye\u{302}\u{303}n Va\u{306}n A\u{200b}n") is :same
  expect name_clue("Lê Thị Hòa", "Lê Thị Hoà") is :same
  expect name_clue("H'Hen Niê", each("H’Hen Niê", "H Hen Niê", "HHen Niê")) is :same
  expect name_clue("Vũ Thúy", "Vũ Thuý") is :same
  expect name_clue("Đỗ Mỹ Lệ", "\u{d0}ỗ Mĩ Lệ") is :same
  expect name_clue("Ông Trần Văn Hùng", "Trần Văn Hùng") is :same
}

test "a name without its accents is told from one with other accents" {
  expect name_clue("Đặng Thị Phượng", "Dang Thi Phuong") is :without_accents
  expect name_clue("Trần Van Hùng", "Tran Văn Hùng") is :without_accents
  expect name_clue("Trần Văn Hùng", "Trần Văn Hưng") is :other_accents
  expect name_clue("Vũ Thúy", "Vũ Thủy") is :other_accents
}

test "a middle name may be left out, but not be another" {
  expect name_clue("Nguyễn Thị Lan", each("Nguyễn Lan", "Lan Nguyen", "Nguyễn Thị Ngọc Lan"))
    is :other_form
  expect name_clue("Nguyễn Thị An", each("Nguyễn Văn An", "Nguyễn Thị Anh", "Nguyễn Thị An Hà"))
    is :different
}

test "names with titles are as alike as their closest readings" {
  expect name_clue("Cô Nguyễn Thị Lan", "Nguyễn Thị Lan") is :same
  expect name_clue("Cô Nguyễn Thị Lan", each("Co Nguyễn Thị Lan", "nguyen thi lan"))
    is :without_accents
  expect name_clue("Cô Nguyễn Thị Lan", each("Dì Nguyễn Lan", "di nguyen thi lan")) is :other_form
  expect name_clue("Chị H'Hen Niê", "HHen Niê") is :same
    and name_clue("Chị HHen Niê", "H'Hen Niê") is :same
  expect name_clue("Ông Ông Văn Nam", "Ông Văn Nam") is :same
}

fn district_clue(a: Str, b: Str) -> Clue {
  compare(Party { name: "An", district: a }, Party { name: "An", district: b }).district
}

test "a district is the same however it's written" {
  expect district_clue("Đống Đa", each("dong da", "Q. Đống Đa", "Quận Đống Đa, Hà Nội")) is :same
  expect district_clue("Quận 1", each("Q1", "q.1", "1")) is :same
  expect district_clue("Quan Hóa", "Huyện Quan Hoá") is :same
  expect district_clue("Đống Đa", "Đống Đa - Hà Nội") is :close
  expect district_clue("Quận 1", "Quận 10") is :different
  expect district_clue(each("Ba Vì", ""), " ") is :unknown
}

// Each row has the ways of writing one district, and then its province.
const places: [([Str], [Str])] = [
  (["Đống Đa", "Quận Đống Đa", "Q.Dong Da"], hanoi),
  (["Ba Đình", "q ba dinh"], hanoi),
  (["Ba Vì", "Huyện Ba Vì", "H. Ba Vì"], hanoi),
  (["Bắc Từ Liêm", "Quận Bắc Từ Liêm"], hanoi),
  (["Nam Từ Liêm", "Q. Nam Từ Liêm"], hanoi),
  (["Thủ Đức", "Quận Thủ Đức", "TP Thủ Đức"], saigon),
  (["1", "Quận 1", "Q1", "Q.01", "Quận1"], saigon),
  (["10", "Quận 10", "Q10"], saigon),
]

const hanoi: [Str] = ["Hà Nội", "TP Hà Nội", "HN"]
const saigon: [Str] = ["TP.HCM", "TPHCM", "Thành phố Hồ Chí Minh"]

fn ways_to_write(place: Int) -> List<Text> {
  (spellings, provinces) = places[place]
  var ways = List<Text>()
  for district in spellings {
    ways.push(district)
    for province in provinces {
      for gap in [", ", " - ", "/", " (", " "] { ways.push(district + gap + province) }
    }
  }

  ways
}

test "no way of writing a district makes it another, or makes two of one province alike" {
  (one, other) = (each(0..places.size), each(0..places.size))
  for a in ways_to_write(one) {
    for b in ways_to_write(other) { expect (district_clue(a, b) is :different) == (one != other) }
  }
}

test "a district is found after its ward or its province" {
  place = each(0..places.size)
  (spellings, provinces) = places[place]
  for before in provinces.map(it => "{it}, ") + ["Phường 7, ", "xa Tan Linh - ", "P.Láng Hạ "] {
    for district in spellings {
      for way in ways_to_write(place) {
        expect district_clue(before + district, way) is not :different
      }
    }
  }
}

// Each list has the ways of writing one part of an address.
const address_parts: [[Str]] = [
  ["Phường 5", "phuong 5"],
  ["Quận 3", "Q3"],
  ["Gò Vấp", "Q. Go Vap"],
  ["Châu Thành", "Huyện Châu Thành"],
  ["Hà Nội", "TP ha noi."],
]

fn write_address(parts: [Int], edit rng: random.Rng) -> Text {
  written = parts.map(part => address_parts[part][rng.below(2)])
  written.join([", ", ",", " , "][rng.below(3)]) + ["", ",", ", ."][rng.below(3)]
}

test "addresses that start alike are the same district unless they go on differently" (seed: u32) {
  var rng = random.new(seed)
  drawn =
    List.filled_by(20, _ => List.filled_by(1 + rng.below(3), _ => rng.below(address_parts.size)))
  for a in drawn {
    for b in drawn {
      said = district_clue(write_address(a, edit rng), write_address(b, edit rng))
      if a[0] != b[0] {
        expect said is not :same
      } else {
        expect said == if a == b or a.size == 1 or b.size == 1 { :same } else { :close }
      }
    }
  }
}

test "a district of one word ends at its punctuation" {
  expect district_clue("Vinh - Nghệ An", each("TP Vinh (NA)", "Vinh/tỉnh Nghệ An")) is :close
}

test "no way of saying that a district isn't known rules out any place" {
  said = each("không rõ", "không biết", "chưa rõ", "unknown")
  bare = spelling.bare_words(said).join(" ")
  for letters in [Text(said), unicode.upper(said), unicode.nfkd(said), bare] {
    for gap in [" ", "-", ", ", ". ", ""] {
      for (before, after) in [("", ""), (" ", "."), ("(", ")"), (", ", "?!")] {
        typed = before + letters.replace(" ", gap) + after
        for other in ["Ba Vì", "Q1 TPHCM", "Không rõ", typed] {
          expect district_clue(typed, other) is :unknown and district_clue(other, typed) is :unknown
        }
      }
    }
  }
}

test "a district that says more than that it isn't known is still compared" {
  expect district_clue(each("Không rõ, Hà Nội", "Chưa rõ xã, Gò Vấp", "Rõ"), "Ba Vì") is :different
}

// Earlier releases asked only whether one key starts with the other.
test "no two districts that once counted as alike are now different" (seed: u32) {
  pieces = ["Quận", "Q", "H", "1", "01", "Ba", "Vì", " ", " ", ".", ",", "-", "("]
  var rng = random.new(seed)
  drawn = List.filled_by(20, _ => {
    List.filled_by(rng.below(7), _ => pieces[rng.below(pieces.size)]).join("")
  })

  for a in drawn {
    for b in drawn {
      if "{districts.key_of(a)} ".starts_with("{districts.key_of(b)} ") {
        expect district_clue(a, b) is not :different and district_clue(b, a) is not :different
      }
    }
  }
}

fn against_hung(name: Str, birth_year: BirthYear?, district: Str) -> Strength {
  hung = Party { name: "Trần Văn Hùng", birth_year: 1968, district: "Ba Vì" }
  compare(hung, Party { name, birth_year, district }).strength
}

expect against_hung("Tran Van Hung", 1968, "Ba Vi") is :strong
expect against_hung("Trần Văn Hùng", 1969, "Ba Vì") is :possible
expect against_hung("Trần Văn Hưng", 1968, "Ba Vì") is :possible
expect against_hung("Trần Văn Hùng", none, "") is :possible
expect against_hung("Trần Văn Hùng", 1970, "Ba Vì") is :weak
expect against_hung("Trần Văn Hùng", 1967, "Gò Vấp") is :weak
expect against_hung("Trần Văn Hùng", 1970, "Gò Vấp") is :unlike
expect against_hung("Trần Văn Dũng", 1968, "Ba Vì") is :unlike

test "it doesn't matter who called first" (a: Party, b: Party) {
  expect compare(a, b) == compare(b, a)
  expect may_be_same(a, a)
}
