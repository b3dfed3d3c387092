// Ordinary ways of typing a party, followed from the call to the adviser's desk.
import calls { Edit }
import test_tabs { css }
import server/scenarios
import ../share/terms { BirthYear }
import ./hints
import ./hotline { available, call, new_team, stranger }
import ./intake
import ./main { play }

const hung = Party { name: "Trần Văn Hùng", birth_year: 1970, district: "Ba Vì" }

fn named(name: Str) -> Party { Party { ..hung, name } }

fn born_earlier(district: Str) -> Party { Party { ..hung, birth_year: 1965, district } }

test "a remark in brackets, an initial or an unknown district holds both cases for one review"
    with scenarios {
  play(() => {
    (one, other) = each(
      (named("Trần Văn Hùng (chồng cũ)"), hung),
      (named("Trần V. Hùng"), hung),
      (named("Chú Trần V. Hùng (Tèo)"), hung),
      (named("Trần V. Hùng"), named("Trần Minh Hùng")),
      (named("Trần Văn Hùng (chồng cũ)"), named("Trần Văn Hùng (chồng cũ)")),
      (born_earlier("Không rõ"), hung),
      (born_earlier("khong biet."), hung),
    )
    (first, second) = if each(true, false) { (one, other) } else { (other, one) }
    team = new_team()
    _ = team.record(stranger(1), first)
    expect team.hoa.send(Server.hints.namesakes(second)) == [first]
    _ = team.record(second, stranger(2))
    expect team.to_review().size == 1 and available(team.mai).is_empty()
    for number in [1, 2] {
      expect team.take_case(team.mai, number) fails e and e.message.contains("on hold")
    }
  })
}

test "a remark, another middle name, a passport's order or another district finds nobody"
    with scenarios {
  play(() => {
    (first, second) = each(
      (named("Trần Văn Hùng (chồng cũ)"), named("Lê Văn Nam (chồng cũ)")),
      (named("(chồng cũ)"), named("(hàng xóm)")),
      (hung, named("Trần Minh Hùng")),
      (hung, named("Van Hung Tran")),
      (hung, born_earlier("Gò Vấp")),
    )
    team = new_team()
    _ = (team.record(stranger(1), first), team.record(second, stranger(2)))
    expect team.to_review().is_empty() and available(team.mai) == [1, 2]
  })
}

test "a corrected party is read in the same ways, and shown as typed" with scenarios, test_tabs {
  play(() => {
    team = new_team()
    was = call(stranger(2), stranger(3))
    _ = (team.record(hung, stranger(1)), team.hoa.send(Server.intake.record(was)))
    opponent = Party { ..born_earlier("Không rõ"), name: "Chú Trần V. Hùng (Tèo)" }
    _ = team.hoa.send(Server.intake.correct(2, Edit.of(was, call(stranger(2), opponent))))
    tab = team.coordinator.open_tab("/matches")
    expect tab.texts(css(".party-name")) == ["Chú Trần V. Hùng (Tèo)", "Trần Văn Hùng"]
    expect tab.is_visible("Born 1965 · Không rõ")
    expect tab.texts(css(".clues .badge"))
      == ["Name shortened or reordered", "Different birth year", "District unknown"]
  })
}

// The strength of the one review that two calls bring up, and then its clues.
fn badges(first: Party, second: Party) -> List<Text> {
  team = new_team()
  _ = (team.record_alone(first), team.record_alone(second))
  team.coordinator.open_tab("/matches").texts(css(".verdict, .clues .badge"))
}

fn nam_of(district: Str, birth_year: BirthYear = 1980) -> Party {
  Party { name: "Lê Văn Nam", birth_year, district }
}

test "addresses that differ after a comma are only similar, and still come up for review"
    with scenarios, test_tabs {
  (one, other) = each(
    ("Phường 5, Quận 3", "Phường 5, Quận Gò Vấp"),
    ("Hà Nội, Ba Vì", "Hà Nội, Gia Lâm"),
    ("Châu Thành, Tiền Giang", "Châu Thành, Tây Ninh"),
  )
  play(() => {
    if each(true, false) {
      expect badges(nam_of(one), nam_of(other))
        == ["Possible match", "Same name", "Same birth year", "Similar district"]
    } else {
      expect badges(nam_of(one), nam_of(other, 1990))
        == ["Weak match", "Same name", "Different birth year", "Similar district"]
    }
  })
}

test "names that agree only once each has lost something aren't called the same"
    with scenarios, test_tabs {
  (one, other) = each(
    ("Trần V. Hùng", "Trần M. Hùng"),
    ("Ông Lê Nam", "Bà Lê Nam"),
    ("Trần Văn Hùng (cha)", "Trần Văn Hùng (con)"),
  )
  play(() => {
    expect badges(named(one), named(other))
      == ["Possible match", "Name shortened or reordered", "Same birth year", "Same district"]
  })
}

test "a province, a title or an initial that contradicts nothing leaves a strong match"
    with scenarios, test_tabs {
  (one, other) = each(
    (nam_of("Ba Vì"), nam_of("Huyện Ba Vì, Hà Nội")),
    (nam_of("Ba Vì, Hà Nội"), nam_of("ba vi, ha noi")),
    (named("Trần V. Hùng"), named("Trần V. Hùng")),
    (named("Ông Lê Nam"), named("Lê Nam")),
  )
  play(() => {
    expect badges(one, other) == ["Strong match", "Same name", "Same birth year", "Same district"]
  })
}

test "a review takes a district without its apostrophe for another" with scenarios, test_tabs {
  first = Party { name: "H'Hen Niê", birth_year: 1992, district: "Cư M'gar" }
  second = Party { ..first, district: "Cư Mgar" }
  play(() => {
    if each(true, false) {
      expect badges(first, second)
        == ["Weak match", "Same name", "Same birth year", "Different district"]
    } else {
      team = new_team()
      _ = (team.record_alone(first), team.record_alone(Party { ..second, birth_year: 1995 }))
      expect team.to_review().is_empty()
    }
  })
}
