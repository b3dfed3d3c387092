// Ordinary ways of typing a party, followed from the call to the adviser's desk.
import calls { Edit }
import test_tabs { css }
import server/scenarios { kill, start }
import ../share/terms { BirthYear }
import ./hints
import ./hotline { available, call, hung, lan, new_team, stranger }
import ./intake
import ./main { play }

fn named(name: Str) -> Party { Party { ..hung, name } }

fn born_earlier(district: Str) -> Party { Party { ..hung, birth_year: 1965, district } }

// ## Titles

test "titles don't let one adviser take both sides" with scenarios {
  play(() => {
    team = new_team()
    neighbor = Party { ..lan, district: "Ba Vì" }
    team.take_case(team.mai, team.record(neighbor, named("Chú Trần Văn Hùng")))
    _ = team.record(hung, Party { ..neighbor, name: "Cô Nguyễn Thị Lan" })
    expect team.to_review().size == 2
    for adviser in [copy team.mai, copy team.son] {
      expect team.take_case(adviser, 2) fails e and e.message.contains("on hold")
    }

    for _ in 0..2 { team.confirm(team.to_review()[0]) }
    expect team.take_case(team.mai, 2) fails e
      and e.message == "That case has to go to another adviser."
    team.take_case(team.son, 2)
  })
}

test "a name counts with and without its title, whichever call came first" with scenarios {
  (one, other, match_count) = each(
    (named("Ông Lê Nam"), named("Lê Nam"), 1),
    (named("bac tran hung"), named("Trần Văn Hùng"), 1),
    (named("Ông Thị Thu Hà"), named("Ông Thu Hà"), 1),
    (named("Anh Thi Lan Nguyen"), named("Nguyễn Thị Lan Anh"), 1),
    (named("Cô Nguyễn Thị Lan"), named("Cô Nguyễn Thị Lan"), 1),
    (named("Cô Nguyễn Thị Lan"), named("Dì Nguyễn Lan"), 1),
    (named("Chu Thị Thu Hà"), named("Chu Hà"), 1),
    (named("Chu Văn An"), named("Nguyễn Văn An"), 0),
    (named("Chú Trần Văn Hùng"), Party { ..hung, birth_year: 1990, district: "Gò Vấp" }, 0),
    (named("Ông Hùng"), named("Trần Văn Hùng"), 0),
  )
  callers = if each(true, false) { [one, other] } else { [other, one] }
  play(() => {
    team = new_team()
    for i, caller in callers { _ = team.record(caller, stranger(i)) }
    expect team.to_review().size == match_count
  })
}

test "a name that's being typed with a title shows its namesake once" with scenarios, test_tabs {
  play(() => {
    team = new_team()
    on_file = each("Nguyễn Thị Lan", "Bác Nguyễn Thị Lan")
    _ = team.record(Party { ..lan, name: on_file }, hung)
    tab = team.hoa.open_tab("/new-call")
    tab.type("Caller's full name", "Bác Nguyễn Thị Lan")
    expect tab.texts(css(".namesakes li")) == ["{on_file} · Born 1975 · Đống Đa"]
  })
}

test "a name that's corrected to one with a title is matched, and shown as typed"
    with scenarios, test_tabs {
  play(() => {
    team = new_team()
    _ = (team.record(lan, stranger(1)), team.record(stranger(2), Party { ..lan, name: "Bà Tư" }))
    tab = team.hoa.open_tab("/cases/2")
    tab.click("Correct details")
    tab.type("Opposing party's full name", "Bác Nguyễn Thị Lan")
    tab.click("Save")
    expect tab.texts(css(".verdict")) == ["Strong match"] and available(team.mai).is_empty()
    expect tab.texts(css(".party.opponent p")).first() == "Bác Nguyễn Thị Lan"
  })
}

// Only the name as typed is saved, by this release or an earlier one. Each start indexes it afresh.
test "a new call finds a name with a title that was read back from the disk" with scenarios {
  play(() => {
    team = new_team()
    _ = team.record(Party { ..lan, name: "Cô Nguyễn Thị Lan" }, stranger(1))
    kill()
    start([])
    _ = team.record(lan, stranger(2))
    expect team.to_review().size == 1
  })
}

// ## Punctuation, brackets, initials and districts

test "one district, written in two ways, doesn't let an adviser take both sides" with scenarios {
  (one, other) = each(
    ("Đống Đa - Hà Nội", "Đống Đa - TP Hà Nội"),
    ("Q1 TPHCM", "Quận 1"),
    ("Quận 01", "Quận 1"),
    ("Xã Tản Lĩnh, Ba Vì, Hà Nội", "Ba Vì"),
  )
  play(() => {
    team = new_team()
    team.take_case(team.mai, team.record(lan, Party { ..hung, birth_year: 1965, district: one }))
    _ = team.record(Party { ..hung, district: other }, stranger(1))
    expect team.take_case(team.mai, 2) fails e and e.message.contains("on hold")
  })
}

test "an apostrophe or a stray accent doesn't let an adviser take both sides" with scenarios {
  (one, other) = each(
    ("H'Hen Niê", "Niê H'Hen"),
    ("H'Hen Niê", "HHen Nie"),
    ("H'Hen Niê", "H\u{2bc}Hen Niê"),
    ("Trần Văn Hùng", "Trần Văn Hùng \u{323}"),
    ("Đỗ Văn Nam", "\u{189}ỗ Văn Nam"),
  )
  play(() => {
    team = new_team()
    team.take_case(team.mai, team.record(lan, named(one)))
    _ = team.record(named(other), stranger(1))
    expect team.take_case(team.mai, 2) fails e and e.message.contains("on hold")
  })
}

test "a remark in brackets, an initial or an unknown district holds both cases for one review"
    with scenarios {
  play(() => {
    (one, other) = each(
      (named("Trần Văn Hùng (chồng cũ)"), hung),
      (named("Trần V. Hùng"), hung),
      (named("Chú Trần V. Hùng (Tèo)"), hung),
      (named("Trần V. Hùng"), named("Trần Minh Hùng")),
      (named("Trần Văn Hùng (chồng cũ)"), named("Trần Văn Hùng (chồng cũ)")),
      (born_earlier("Không rõ"), hung),
      (born_earlier("khong biet."), hung),
    )
    (first, second) = if each(true, false) { (one, other) } else { (other, one) }
    team = new_team()
    _ = team.record(stranger(1), first)
    expect team.hoa.send(Server.hints.namesakes(second)) == [first]
    _ = team.record(second, stranger(2))
    expect team.to_review().size == 1 and available(team.mai).is_empty()
    for number in [1, 2] {
      expect team.take_case(team.mai, number) fails e and e.message.contains("on hold")
    }
  })
}

test "a remark, another middle name, a passport's order or another district finds nobody"
    with scenarios {
  play(() => {
    (first, second) = each(
      (named("Trần Văn Hùng (chồng cũ)"), named("Lê Văn Nam (chồng cũ)")),
      (named("(chồng cũ)"), named("(hàng xóm)")),
      (hung, named("Trần Minh Hùng")),
      (hung, named("Van Hung Tran")),
      (hung, born_earlier("Gò Vấp")),
    )
    team = new_team()
    _ = (team.record(stranger(1), first), team.record(second, stranger(2)))
    expect team.to_review().is_empty() and available(team.mai) == [1, 2]
  })
}

test "a corrected party is read in the same ways, and shown as typed" with scenarios, test_tabs {
  play(() => {
    team = new_team()
    was = call(stranger(2), stranger(3))
    _ = (team.record(hung, stranger(1)), team.hoa.send(Server.intake.record(was)))
    opponent = Party { ..born_earlier("Không rõ"), name: "Chú Trần V. Hùng (Tèo)" }
    _ = team.hoa.send(Server.intake.correct(2, Edit.of(was, call(stranger(2), opponent))))
    tab = team.coordinator.open_tab("/matches")
    expect tab.texts(css(".party-name")) == ["Chú Trần V. Hùng (Tèo)", "Trần Văn Hùng"]
    expect tab.is_visible("Born 1965 · Không rõ")
    expect tab.texts(css(".clues .badge"))
      == ["Name shortened or reordered", "Different birth year", "District unknown"]
  })
}

// ## A review's badges

// The strength of the one review that two calls bring up, and then its clues.
fn badges(first: Party, second: Party) -> List<Text> {
  team = new_team()
  _ = (team.record_alone(first), team.record_alone(second))
  team.coordinator.open_tab("/matches").texts(css(".verdict, .clues .badge"))
}

fn nam_of(district: Str, birth_year: BirthYear = 1980) -> Party {
  Party { name: "Lê Văn Nam", birth_year, district }
}

test "addresses that differ after a comma are only similar, and still come up for review"
    with scenarios, test_tabs {
  (one, other) = each(
    ("Phường 5, Quận 3", "Phường 5, Quận Gò Vấp"),
    ("Hà Nội, Ba Vì", "Hà Nội, Gia Lâm"),
    ("Châu Thành, Tiền Giang", "Châu Thành, Tây Ninh"),
  )
  play(() => {
    if each(true, false) {
      expect badges(nam_of(one), nam_of(other))
        == ["Possible match", "Same name", "Same birth year", "Similar district"]
    } else {
      expect badges(nam_of(one), nam_of(other, 1990))
        == ["Weak match", "Same name", "Different birth year", "Similar district"]
    }
  })
}

test "names that agree only once each has lost something aren't called the same"
    with scenarios, test_tabs {
  (one, other) = each(
    ("Trần V. Hùng", "Trần M. Hùng"),
    ("Ông Lê Nam", "Bà Lê Nam"),
    ("Trần Văn Hùng (cha)", "Trần Văn Hùng (con)"),
  )
  play(() => {
    expect badges(named(one), named(other))
      == ["Possible match", "Name shortened or reordered", "Same birth year", "Same district"]
  })
}

test "a province, a title or an initial that contradicts nothing leaves a strong match"
    with scenarios, test_tabs {
  (one, other) = each(
    (nam_of("Ba Vì"), nam_of("Huyện Ba Vì, Hà Nội")),
    (nam_of("Ba Vì, Hà Nội"), nam_of("ba vi, ha noi")),
    (named("Trần V. Hùng"), named("Trần V. Hùng")),
    (named("Ông Lê Nam"), named("Lê Nam")),
  )
  play(() => {
    expect badges(one, other) == ["Strong match", "Same name", "Same birth year", "Same district"]
  })
}

test "a review takes a district without its apostrophe for another" with scenarios, test_tabs {
  first = Party { name: "H'Hen Niê", birth_year: 1992, district: "Cư M'gar" }
  second = Party { ..first, district: "Cư Mgar" }
  play(() => {
    if each(true, false) {
      expect badges(first, second)
        == ["Weak match", "Same name", "Same birth year", "Different district"]
    } else {
      team = new_team()
      _ = (team.record_alone(first), team.record_alone(Party { ..second, birth_year: 1995 }))
      expect team.to_review().is_empty()
    }
  })
}
