import test_tabs { css }
import server/scenarios { kill, start }
import ./hotline { available, call, hung, lan, new_team, stranger }
import ./main { play }

fn named(name: Str) -> Party { Party { ..hung, name } }

test "titles don't let one adviser take both sides" with scenarios {
  play(() => {
    team = new_team()
    neighbor = Party { ..lan, district: "Ba Vì" }
    team.take_case(team.mai, team.record(neighbor, named("Chú Trần Văn Hùng")))
    _ = team.record(hung, Party { ..neighbor, name: "Cô Nguyễn Thị Lan" })
    expect team.to_review().size == 2
    for adviser in [copy team.mai, copy team.son] {
      expect team.take_case(adviser, 2) fails e and e.message.contains("on hold")
    }

    for _ in 0..2 { team.confirm(team.to_review()[0]) }
    expect team.take_case(team.mai, 2) fails e
      and e.message == "That case has to go to another adviser."
    team.take_case(team.son, 2)
  })
}

test "a name counts with and without its title, whichever call came first" with scenarios {
  (one, other, match_count) = each(
    (named("Ông Lê Nam"), named("Lê Nam"), 1),
    (named("bac tran hung"), named("Trần Văn Hùng"), 1),
    (named("Ông Thị Thu Hà"), named("Ông Thu Hà"), 1),
    (named("Anh Thi Lan Nguyen"), named("Nguyễn Thị Lan Anh"), 1),
    (named("Cô Nguyễn Thị Lan"), named("Cô Nguyễn Thị Lan"), 1),
    (named("Cô Nguyễn Thị Lan"), named("Dì Nguyễn Lan"), 1),
    (named("Chu Thị Thu Hà"), named("Chu Hà"), 1),
    (named("Chu Văn An"), named("Nguyễn Văn An"), 0),
    (named("Chú Trần Văn Hùng"), Party { ..hung, birth_year: 1990, district: "Gò Vấp" }, 0),
    (named("Ông Hùng"), named("Trần Văn Hùng"), 0),
  )
  callers = if each(true, false) { [one, other] } else { [other, one] }
  play(() => {
    team = new_team()
    for i, caller in callers { _ = team.record(caller, stranger(i)) }
    expect team.to_review().size == match_count
  })
}

test "one district, written in two ways, doesn't let an adviser take both sides" with scenarios {
  (one, other) = each(
    ("Đống Đa - Hà Nội", "Đống Đa - TP Hà Nội"),
    ("Q1 TPHCM", "Quận 1"),
    ("Quận 01", "Quận 1"),
    ("Xã Tản Lĩnh, Ba Vì, Hà Nội", "Ba Vì"),
  )
  play(() => {
    team = new_team()
    team.take_case(team.mai, team.record(lan, Party { ..hung, birth_year: 1965, district: one }))
    _ = team.record(Party { ..hung, district: other }, stranger(1))
    expect team.take_case(team.mai, 2) fails e and e.message.contains("on hold")
  })
}

test "an apostrophe or a stray accent doesn't let an adviser take both sides" with scenarios {
  (one, other) = each(
    ("H'Hen Niê", "Niê H'Hen"),
    ("H'Hen Niê", "HHen Nie"),
    ("H'Hen Niê", "H\u{2bc}Hen Niê"),
    ("Trần Văn Hùng", "Trần Văn Hùng \u{323}"),
    ("Đỗ Văn Nam", "\u{189}ỗ Văn Nam"),
  )
  play(() => {
    team = new_team()
    team.take_case(team.mai, team.record(lan, named(one)))
    _ = team.record(named(other), stranger(1))
    expect team.take_case(team.mai, 2) fails e and e.message.contains("on hold")
  })
}

test "a name that's being typed with a title shows its namesake once" with scenarios, test_tabs {
  play(() => {
    team = new_team()
    on_file = each("Nguyễn Thị Lan", "Bác Nguyễn Thị Lan")
    _ = team.record(Party { ..lan, name: on_file }, hung)
    tab = team.hoa.open_tab("/new-call")
    tab.type("Caller's full name", "Bác Nguyễn Thị Lan")
    expect tab.texts(css(".namesakes li")) == ["{on_file} · Born 1975 · Đống Đa"]
  })
}

test "a name that's corrected to one with a title is matched, and shown as typed"
    with scenarios, test_tabs {
  play(() => {
    team = new_team()
    _ = (team.record(lan, stranger(1)), team.record(stranger(2), Party { ..lan, name: "Bà Tư" }))
    tab = team.hoa.open_tab("/cases/2")
    tab.click("Correct details")
    tab.type("Opposing party's full name", "Bác Nguyễn Thị Lan")
    tab.click("Save")
    expect tab.texts(css(".verdict")) == ["Strong match"] and available(team.mai).is_empty()
    expect tab.texts(css(".party.opponent p")).first() == "Bác Nguyễn Thị Lan"
  })
}

// Only the name as typed is saved, by this release or an earlier one. Each start indexes it afresh.
test "a new call finds a name with a title that was read back from the disk" with scenarios {
  play(() => {
    team = new_team()
    _ = team.record(Party { ..lan, name: "Cô Nguyễn Thị Lan" }, stranger(1))
    kill()
    start([])
    _ = team.record(lan, stranger(2))
    expect team.to_review().size == 1
  })
}
