import test_tabs { css }
import server/scenarios { kill, start }
import ./advising
import ./hotline { available, binh, call, hung, lan, new_team, tam }
import ./main { play }
import ./people { colleague, id_of }

test "a call gets one number, even if it's sent again after a crash" with scenarios {
  play(() => {
    hoa = colleague("hoa", :intake)
    details = call(lan, hung)
    same_call = hoa.with_header("idempotency-key", "k1")
    expect same_call.send(Server.intake.record(details)) == 1
    kill()
    start([])
    expect same_call.send(Server.intake.record(details)) == 1
    expect hoa.send(Server.intake.record(details)) == 2
  })
}

test "a birth year that can't be right is explained, and what was typed stays"
    with scenarios, test_tabs {
  play(() => {
    tab = colleague("hoa", :intake).open_tab("/new-call")
    tab.type("Caller's full name", "Nguyễn Thị Lan")
    tab.type("Opposing party's full name", "Trần Văn Hùng")
    tab.type("Question", "Whose land is it?")
    tab.type(css(".opponent .year input"), "75")
    tab.click("Record the call")
    expect tab.is_visible("Enter a year of four digits, from 1900 on.")
    tab.type(css(".opponent .year input"), "2028")
    tab.click("Record the call")
    expect tab.has_text(css(".opponent"), "That year hasn't come yet.")
    expect tab.value("Caller's full name") == "Nguyễn Thị Lan"
  })
}

test "a link or a reload asks before it loses a call that's being typed" with scenarios, test_tabs {
  play(() => {
    tab = colleague("hoa", :intake).open_tab("/new-call")
    tab.type("Question", "Whose land is it?")
    tab.click("Cases")
    expect tab.address() == "/new-call" and tab.value("Question") == "Whose land is it?"
    tab.reload()
    expect tab.browser_messages()
      == ["What you've typed hasn't been saved. Leave anyway?", "Leave site?"]
  })
}

test "each form for a caller's words asks before a reload loses them, and only then"
    with scenarios, test_tabs {
  play(() => {
    team = new_team()
    team.take_case(team.mai, team.record(lan, hung))
    (client, address, field) = each(
      (copy team.hoa, "/new-call", "Caller's full name"),
      (copy team.hoa, "/new-call", "Number to call back"),
      (copy team.coordinator, "/cases/1/correct", "Question"),
      (copy team.mai, "/cases/1", "New note"),
    )
    tab = client.open_tab(address)
    tab.reload()
    expect tab.browser_messages().is_empty()
    tab.type(field, "Ba")
    tab.reload()
    expect tab.browser_messages() == ["Leave site?"]
  })
}

test "a recorded call opens as a case that shows what was typed" with scenarios, test_tabs {
  play(() => {
    tab = colleague("hoa", :intake).open_tab("/new-call")
    tab.type("Caller's full name", "Nguyễn Thị Lan")
    tab.type(css(".caller .year input"), "1975")
    tab.type(css(".caller .year + div input"), "Đống Đa")
    tab.type("Opposing party's full name", "Trần Văn Hùng")
    tab.type("Number to call back", "0912 345 678")
    tab.type("Topic", "debt")
    tab.type("Question", "He won't repay me.")
    tab.click("Record the call")
    expect tab.address() == "/cases/1" and tab.has_text(css("hgroup"), "Loans and debts")
    expect tab.texts(css(".party.caller p")) == ["Nguyễn Thị Lan", "Born 1975 · Đống Đa"]
    expect tab.texts(css(".party.opponent p")) == ["Trần Văn Hùng", "No birth year or district"]
    expect tab.texts(css(".inquiry p")) == ["He won't repay me.", "0912 345 678"]
    expect tab.browser_messages().is_empty()
  })
}

test "a case can be canceled only while it's waiting" with scenarios, test_tabs {
  play(() => {
    team = new_team()
    tab = team.hoa.open_tab("/cases/{team.record(lan, hung)}")
    tab.click("Cancel case")
    tab.click("Cancel it")
    expect tab.has_text(css("h1"), "Canceled") and available(team.mai).is_empty()
    expect team.take_case(team.mai, 1) fails e and e.message.contains("canceled")

    seen = team.summary(team.record(binh, tam))
    team.take_case(team.mai, 2)
    expect team.hoa.send(Server.intake.cancel(Seen.of(seen))) fails e
      and e.message.contains("already been taken")
  })
}

test "a canceled case's parties are still matched" with scenarios {
  play(() => {
    team = new_team()
    team.hoa.send(Server.intake.cancel(Seen.of(team.summary(team.record(lan, hung)))))
    _ = team.record_alone(hung)
    expect team.summary(2).status is :in_review and available(team.mai).is_empty()
    team.confirm(team.to_review()[0])
    expect available(team.mai) == [2] and team.summary(1).status is :canceled
  })
}

test "correcting a name brings up the match that the mistake hid" with scenarios, test_tabs {
  play(() => {
    team = new_team()
    _ = (team.record(lan, hung), team.record(Party { ..hung, name: "Trần Văn Hùn" }, tam))
    tab = team.hoa.open_tab("/cases/2")
    tab.click("Correct details")
    tab.type("Caller's full name", "Trần Văn Hùng")
    tab.click("Save")
    expect tab.texts(css(".verdict")) == ["Strong match"] and available(team.mai).is_empty()
  })
}

test "changing a name doesn't get a case past the coordinator" with scenarios {
  play(() => {
    team = new_team()
    _ = (team.record(lan, hung), team.record(hung, tam))
    match each("confirmed", "dismissed", "unreviewed") {
      "confirmed" => team.confirm(team.to_review()[0])
      "dismissed" => team.dismiss(team.to_review()[0])
      else => {}
    }

    _ = team.hoa.send(Server.intake.correct(2, Edit.of(call(hung, tam), call(binh, tam))))
    expect team.to_review().size == 1 and available(team.mai).is_empty()
  })
}

test "nobody decides a match, takes a case or corrects one from details that are out of date"
    with scenarios {
  play(() => {
    team = new_team()
    _ = (team.record(lan, hung), team.record(hung, tam))
    review = copy team.to_review()[0]
    correcting = Server.intake.correct(2, Edit.of(call(hung, tam), call(hung, binh)))
    _ = team.hoa.send(correcting)
    expect team.confirm(review) fails e and e.code == "changed_elsewhere"
    expect team.dismiss(review) fails e and e.code == "changed_elsewhere"
    late = Edit.of(call(hung, tam), call(hung, tam, question: "Who pays?"))
    expect team.coordinator.send(Server.intake.correct(2, late)) fails e
      and e.code == "changed_elsewhere"

    team.dismiss(team.to_review()[0])
    taking = Server.advising.take_case(Seen.of(team.summary(2)))
    _ = team.hoa.send(Server.intake.correct(2, Edit.of(call(hung, binh), call(hung, tam))))
    expect team.mai.send(taking) fails e and e.code == "changed_elsewhere"
  })
}

test "only a coordinator corrects a case that an adviser has heard" with scenarios {
  play(() => {
    team = new_team()
    team.take_case(team.mai, team.record(lan, hung))
    correcting = Server.intake.correct(1, Edit.of(call(lan, hung), call(lan, tam)))
    for other in [copy team.hoa, copy team.mai] {
      expect other.send(correcting) fails e and e.kind is :forbidden
    }

    expect team.coordinator.send(correcting).opponents.map(it => it.party) == [tam]
  })
}

test "only a coordinator corrects a call whose recorder has become an adviser" with scenarios {
  play(() => {
    (team, vy) = (new_team(), colleague("vy", :intake))
    _ = team.record(lan, hung)
    team.coordinator.send(Server.people.set_role(id_of(team.coordinator, "hoa"), :adviser))
    correcting = Server.intake.correct(1, Edit.of(call(lan, hung), call(binh, tam)))
    expect vy.send(correcting) fails e and e.kind is :forbidden
    expect vy.send(Server.cases.file(1)).actions == [:cancel]
    expect team.coordinator.send(correcting).opponents.map(it => it.party) == [tam]
  })
}

test "the page and the server's refusals can be read in Vietnamese" with scenarios, test_tabs {
  play(() => {
    tab = colleague("hoa", :intake).open_tab("/account")
    tab.click("Tiếng Việt")
    tab.click("Cuộc gọi mới")
    tab.type("Họ tên người gọi", "Nguyễn Thị Lan")
    tab.type("Họ tên bên kia", "Trần Văn Hùng")
    tab.type("Câu hỏi", "Đất này của ai?")
    tab.type(css(".caller .year input"), "2030")
    tab.click("Lưu cuộc gọi")
    expect tab.is_visible("Năm sinh không thể ở tương lai.")
    tab.type(css(".caller .year input"), "1975")
    tab.click("Lưu cuộc gọi")
    expect tab.is_visible("Sinh năm 1975")
    tab.click("Sửa thông tin")
    expect tab.value(css(".caller .year input")) == "1975"
  })
}
