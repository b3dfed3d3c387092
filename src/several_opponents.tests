// Recording and matching calls that name several opposing parties, or none.
import test_tabs { css }
import extra/data_table { Query }
import server/scenarios
import ../share/terms { Absence, Party }
import ./hotline { available, call_against, duc_son, ha, hung, lan, new_team, stranger }
import ./intake
import ./main { play }
import ./matches
import ./search
import ./advising
import ./roster

test "each of three opposing parties is shown, matched, found and kept from the caller's adviser"
    with scenarios, test_tabs {
  play(() => {
    team = new_team()
    _ = team.record_against(lan, [hung, ha, duc_son])
    desk = team.hoa.open_tab("/")
    expect desk.texts(css(".waiting a")) == ["Nguyễn Thị Lan against Trần Văn Hùng and 2 more"]
    desk.visit("/cases")
    expect desk.texts(css("td strong")) == ["Nguyễn Thị Lan", "Trần Văn Hùng"]
    expect desk.texts(css("td .more")) == ["and 2 more"]

    tab = team.mai.open_tab("/cases/1")
    expect tab.texts(css(".party.opponent p")) == [
      "Trần Văn Hùng", "Born 1968 · Ba Vì",
      "Phạm Thu Hà", "Born 1972 · Ba Vì",
      "Bùi Đức Sơn", "Born 1980 · Gò Vấp",
    ]
    tab.click("Take case 1")

    _ = team.record_alone(duc_son)
    expect team.to_review().size == 1
    _ = team.record(ha, stranger(1))
    expect team.to_review().size == 2
    for number in [2, 3] { expect team.summary(number).status is :in_review }
    for review in team.to_review() { team.confirm(review) }
    for number in [2, 3] {
      expect team.take_case(team.mai, number) fails e and e.message.contains("another adviser")
      team.take_case(team.son, number)
    }

    found = team.hoa.send(Server.search.find(Query { search: "bui duc son" }))
    expect found.rows.map(case => case.number) == [2, 1]
  })
}

test "one unreviewed match about any opposing party holds the case" with scenarios {
  play(() => {
    team = new_team()
    team.take_case(team.mai, team.record_alone(ha))
    team.mai.send(Server.advising.close(1, :advised))
    _ = (team.record_alone(duc_son), team.record_against(lan, [hung, ha, duc_son]))
    [about_ha, about_son] = team.to_review() else panic("there should be two matches")
    expect about_ha.pair.subject.party == ha and about_son.pair.subject.party == duc_son
    team.confirm(about_ha)
    expect team.take_case(team.son, 3) fails e and e.message.contains("on hold")
    team.dismiss(about_son)
    expect team.take_case(team.mai, 3) fails e and e.message.contains("another adviser")
    expect team.hoa.send(Server.roster.for_case(3)).map(it => it.standing)
      == [:clear, :heard_opponent(1)]
    team.take_case(team.son, 3)
  })
}

test "calls with no opposing party are never matched, and each shows its choice"
    with scenarios, test_tabs {
  play(() => {
    team = new_team()
    for i in 0..30 {
      _ = team.record_alone(stranger(i), absence: Absence.all[i % 2])
    }

    _ = team.record(Party { name: "No opposing party" }, Party { name: "Name not known" })
    expect team.to_review().is_empty()

    tab = team.mai.open_tab("/")
    rows = tab.texts(css(".available a"))
    for i in 0..30 {
      expect rows[i]
        == "Khách {i} · {if i % 2 == 0 { "No opposing party" } else { "Name not known" }}"
      team.take_case(team.mai, i + 1)
    }

    tab.visit("/cases/2")
    expect tab.texts(css(".party.opponent p")) == ["Name not known"]
  })
}

test "a call names up to eight opposing parties, or says why it names none" with scenarios {
  play(() => {
    team = new_team()
    strangers = List.filled_by(9, i => stranger(i))
    expect team.record_against(lan, strangers) fails e and e.message.contains("up to eight")
    expect team.record_against(lan, []) fails e and e.message.contains("choose why there is none")
    expect team.record_against(lan, strangers[..8]) == 1
    expect team.summary(1).opponents.map(it => it.party) == strangers[..8]

    both = team.hoa.send(Server.intake.record(call_against(ha, [hung], absence: :nobody)))
    expect team.summary(both).absence is none
  })
}

test "a case's own parties aren't matched, and two opposing ones may be one person"
    with scenarios, test_tabs {
  play(() => {
    team = new_team()
    _ = team.record_against(lan, [hung, Party { ..hung, name: "Chú Trần Văn Hùng" }, lan])
    expect team.to_review().is_empty()
    expect team.coordinator.send(Server.matches.add(1, 1, 1, 2)) fails e
      and e.message.contains("another case")

    _ = team.record_alone(hung)
    expect team.to_review().size == 2
    tab = team.coordinator.open_tab("/matches")
    tab.click(css(".match:first-child button", text: "Same person"))

    // That put Hùng in case 1, so the other review has changed, and its first press is stopped.
    tab.click("Same person")
    expect tab.is_visible("Also in cases: 1") and tab.screen().contains("this has changed since")
    tab.click("Same person")
    expect team.hoa.send(Server.matches.of_case(2)).map(it => it.pair.verdict) == [:same, :same]

    _ = team.record_alone(lan)
    expect team.to_review().map(it => it.pair.candidate.place) == [0, 3]
    team.confirm(team.to_review()[0])
    expect team.confirm(team.to_review()[0]) fails e
      and e.message.contains("oppose each other in case 1")
    team.dismiss(team.to_review()[0])
    expect available(team.mai) == [1, 2, 3]
  })
}

test "the form starts with one opposing party, and shows namesakes for each"
    with scenarios, test_tabs {
  play(() => {
    team = new_team()
    _ = team.record(hung, ha)
    tab = team.hoa.open_tab("/new-call")
    expect tab.is_focused("Caller's full name")
    tab.type("Caller's full name", "Nguyễn Thị Lan")
    tab.type("Question", "Whose land is it?")
    tab.type("Opposing party's full name", "tran van hung")
    for _ in 0..7 { tab.click("Add an opposing party") }
    expect tab.count(css(".party.opponent")) == 8 and not tab.is_visible("Add an opposing party")
    expect tab.is_focused(css("[aria-label='Opposing party 8'] input[required]"))
    for _ in 0..5 { tab.click("Remove opposing party 3") }

    third = "[aria-label='Opposing party 3']"
    tab.type(css("{third} input[required]"), "Phạm Thu Hà")
    expect tab.texts(css(".namesakes li"))
      == ["Trần Văn Hùng · Born 1968 · Ba Vì", "Phạm Thu Hà · Born 1972 · Ba Vì"]

    // The second is still blank.
    tab.click("Record the call")
    expect tab.address() == "/new-call" and tab.count(css(".field-error")) == 1
    tab.type(css("{third} .year input"), "2028")
    tab.click("Remove opposing party 2")
    tab.click("Record the call")
    expect tab.has_text(css("[aria-label='Opposing party 2']"), "That year hasn't come yet.")
    tab.type(css("[aria-label='Opposing party 2'] .year input"), "1972")
    tab.click("Record the call")
    expect tab.texts(css(".sides .opponent .party-name")) == ["tran van hung", "Phạm Thu Hà"]
  })
}

test "the form takes either choice in place of a name, and needs one" with scenarios, test_tabs {
  play(() => {
    (tab, choice) =
      (new_team().hoa.open_tab("/new-call"), each("No opposing party", "Name not known"))
    tab.type("Caller's full name", "Nguyễn Thị Lan")
    tab.type("Question", "Whose land is it?")
    tab.click(choice)
    expect tab.count(css(".party.opponent")) == 0
    tab.click("Add an opposing party")
    expect not tab.is_checked(choice)
    tab.click("Remove opposing party 1")
    tab.click("Record the call")
    expect tab.is_visible("Name an opposing party, or choose why there is none.")
    tab.click(choice)
    tab.click("Record the call")
    expect tab.address() == "/cases/1" and tab.texts(css(".party.opponent p")) == [Text(choice)]
  })
}

test "a review names all of a caller's opponents, and notices if any two look alike"
    with scenarios, test_tabs {
  play(() => {
    team = new_team()
    _ = (
      team.record_against(lan, [hung, stranger(1), ha]),
      team.record_against(lan, [stranger(2), ha]),
      team.record_alone(lan),
    )
    alike =
      team.to_review().filter(it => it.pair.subject.place == 0).map(it => it.opponents_are_alike)
    expect alike == [true, false, false]

    lines = team.coordinator.open_tab("/matches").texts(css(".context"))
    expect lines.has("Called about Trần Văn Hùng, Khách 1, and Phạm Thu Hà: “Whose land is it?”")
    expect lines.has("No opposing party: “Whose land is it?”")
    expect lines.has("Named by Nguyễn Thị Lan: “Whose land is it?”")
  })
}

test "a match can be added by hand between any two cases' opposing parties"
    with scenarios, test_tabs {
  play(() => {
    team = new_team()
    _ = team.record_against(lan, [stranger(1), Party { name: "Sáu Lò Gạch" }])
    tab = team.coordinator.open_tab(
      "/cases/{team.record_against(ha, [stranger(2), stranger(3), hung])}"
    )
    tab.click("Add a match")
    tab.type("This party", "3")
    tab.type(css("[role=combobox]"), "sau")
    tab.click(css("[role=option]", text: "Sáu Lò Gạch · Opposing party · Case 1"))
    tab.click("Add for review")
    expect team.to_review().map(it => (it.pair.subject.party, it.pair.candidate.place))
      == [(hung, 2)]
    expect available(team.mai).is_empty()
    expect team.coordinator.send(Server.matches.add(2, each(-1, 4), 1, 0)) fails e
      and e.kind is :invalid
  })
}

test "several opposing parties, or none, can be recorded and read in Vietnamese"
    with scenarios, test_tabs {
  play(() => {
    team = new_team()
    _ = team.record_against(lan, [hung, ha, duc_son])
    tab = team.hoa.open_tab("/account")
    tab.click("Tiếng Việt")
    tab.click("Cuộc gọi mới")
    tab.type("Họ tên người gọi", "Lê Nam")
    tab.type("Câu hỏi", "Đất này của ai?")
    tab.click("Xóa bên kia thứ 1")
    tab.click("Lưu cuộc gọi")
    expect tab.is_visible("Hãy nhập tên bên kia, hoặc chọn lý do không có tên.")
    tab.click("Chưa rõ tên")
    tab.click("Lưu cuộc gọi")
    tab.click("Bàn trực")
    expect tab.texts(css(".waiting a"))
      == ["Nguyễn Thị Lan tranh chấp với Trần Văn Hùng và 2 người khác", "Lê Nam · Chưa rõ tên"]
  })
}
