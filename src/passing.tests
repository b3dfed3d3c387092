// Passing a case to a colleague. The numbered cases are the ticket's.
import calls { Edit, Seen }
import tasks
import test_tabs { BrowserTab, css, wait }
import server/scenarios { TestClient, kill, start }
import ../share/terms { Party }
import ./account { signed_in }
import ./advising
import ./cases
import ./history
import ./hotline { Team, available, ha, stranger, tam }
import ./main { play }
import ./matches
import ./notes
import ./people { id_of, invited }
import ./roles { Role }

const lan = Party { name: "Nguyễn Thị Lan", birth_year: 1975, district: "Ba Vì" }
const hung = Party { name: "Trần Văn Hùng", birth_year: 1970, district: "Ba Vì" }
const refusal = "Passing the case on didn't go through."

data Person { client: TestClient, id: Text }
data Office { team: Team, hoa: Person, mai: Person, tu: Person, binh: Person }

fn hire(login: Str, name: Str, role: Role) -> Person {
  (client, id) = invited(login, role)
  _ = client.send(Server.account.rename(Edit.of(login, name)))
  Person { client, id }
}

// Mai holds case 1, in which Lan is against Hùng.
fn new_office() -> Office {
  (hoa, mai) = (hire("hoa", "Hoa", :intake), hire("mai", "Mai", :adviser))
  (tu, binh) = (hire("tu", "Tú", :adviser), hire("binh", "Bình", :adviser))
  team = Team { coordinator: signed_in("admin"), hoa: hoa.client, mai: mai.client, son: tu.client }
  team.take_case(mai.client, team.record(lan, hung))
  Office { team, hoa, mai, tu, binh }
}

fn Person.pass(self, number: Int, colleague: Person) {
  @client.send(Server.advising.pass_on(number, colleague.id))
}

fn Person.open_cases(self) -> List<Int> {
  @client.send(Server.advising.workload()).open.map(case => case.number)
}

fn Person.notes(self) -> List<Text> { @client.send(Server.notes.of_case(1)).map(note => note.text) }

fn Person.marks(self) -> List<Text> { @client.open_tab("/").texts(css(".held .passed")) }

// Who passed case 1 to whom, by its history.
fn passes(team: Team) -> List<Text> {
  lines = team.hoa.send(Server.history.of_case(1)).filter(line => line.what is :passed(_))
  lines.map(line => "{line.who} to {line.colleague}")
}

// Opens case 1 and picks a colleague, but doesn't confirm.
fn Person.choose(self, name: Str) -> BrowserTab {
  tab = @client.open_tab("/cases/1")
  tab.click("Pass to a colleague")
  tab.click(name)
  tab
}

test "1: a holder passes their case from its screen, whatever the network does"
    with scenarios, test_tabs {
  play(() => {
    Office { team, mai, tu, binh, .. } = new_office()
    tab = mai.choose("Tú")
    expect tab.texts(css("dialog label")) == ["Bình", "Tú"] and mai.open_cases() == [1]
    tab.set_network(each(:ok, :lost_request(1), :lost_reply(1)))
    tab.click("Pass it on")
    wait(45s)
    expect tab.address() == "/" and tab.is_visible("You have no open cases.")
    expect tu.marks() == ["Passed on by Mai"] and available(binh.client).is_empty()

    desk = team.hoa.open_tab("/cases/1")
    expect desk.has_text(css("main > header"), "Adviser: Tú")
    expect desk.texts(css(".history p")) == ["Call recorded", "Taken", "Mai passed it to Tú"]

    his = tu.client.open_tab("/cases/1")
    expect his.is_visible("Whose land is it?") and his.is_visible("0912 345 678")
    expect his.has_text(css("main > header"), "Passed on by Mai")
    his.type("New note", "She has the deed.")
    his.click("Add note")
    his.click("Close case")
    his.click("Advice given")
    his.click("Close it")
    expect team.summary(1).status is :closed and tu.notes() == ["She has the deed."]
  })
}

test "2: whoever passes a case loses it, and notes stay with their author"
    with scenarios, test_tabs {
  play(() => {
    Office { team, mai, tu, .. } = new_office()
    mai.client.send(Server.notes.add(1, "She would settle."))
    mai.pass(1, tu)
    expect mai.client.send(Server.cases.file(1)) fails e and e.kind is :not_found
    expect mai.notes() fails e and e.kind is :forbidden
    expect mai.client.send(Server.notes.add(1, "More.")) fails e and e.kind is :forbidden
    expect mai.client.send(Server.advising.close(1, :advised)) fails e and e.kind is :forbidden

    expect tu.notes().is_empty()
    tu.client.send(Server.notes.add(1, "She has the deed."))
    tu.pass(1, mai)
    expect mai.marks() == ["Passed on by Tú"] and mai.notes() == ["She would settle."]
    expect team.hoa.open_tab("/cases/1").texts(css(".history p"))
      == ["Call recorded", "Taken", "Mai passed it to Tú", "Tú passed it to Mai"]
  })
}

test "3: only the holder of an open case passes it, and only to another adviser" with scenarios {
  play(() => {
    Office { team, hoa, mai, tu, binh } = new_office()
    for other in [copy tu.client, copy hoa.client, copy team.coordinator] {
      expect other.send(Server.advising.pass_on(1, binh.id)) fails e and e.message == refusal
    }

    for id in [copy mai.id, copy hoa.id, id_of(team.coordinator, "admin"), "nobody"] {
      expect mai.client.send(Server.advising.pass_on(1, id)) fails e and e.message == refusal
    }

    for number in [team.record(ha, tam), 99] {
      expect mai.pass(number, tu) fails e and e.message == refusal
    }

    mai.client.send(Server.advising.close(1, :advised))
    expect mai.pass(1, tu) fails e and e.message == refusal
    expect passes(team).is_empty() and team.summary(1).adviser == "Mai"
  })
}

test "4: a colleague who leaves after being chosen is refused, and the holder is told"
    with scenarios, test_tabs {
  play(() => {
    Office { team, mai, tu, .. } = new_office()
    tab = mai.choose("Tú")
    team.coordinator.send(
      each(Server.people.set_disabled(tu.id, true), Server.people.set_role(tu.id, :intake))
    )
    wait(10s)
    tab.click("Pass it on")
    expect tab.is_visible(refusal) and mai.open_cases() == [1] and passes(team).is_empty()

    tab.click("Cancel")
    tab.click("Pass to a colleague")
    expect tab.texts(css("dialog label")) == ["Bình"]
  })
}

test "5: the tab whose pass comes second is told that it didn't go through"
    with scenarios, test_tabs {
  play(() => {
    Office { team, mai, .. } = new_office()
    (first, second) = (mai.choose("Tú"), mai.choose("Bình"))
    second.set_network(:late_request(each(10ms, 2s)))
    second.click("Pass it on")
    first.click("Pass it on")
    wait(3s)
    expect first.address() == "/" and second.is_visible(refusal) and passes(team) == ["Mai to Tú"]
  })
}

test "5: of two passes at the same moment, exactly one goes through" with scenarios {
  play(() => {
    Office { team, mai, tu, binh, .. } = new_office()
    chosen = [copy tu, copy binh]
    simulate(only: [], () => {
      replies =
        tasks.map_index(2, i => mai.client.post_call(Server.advising.pass_on(1, chosen[i].id)))
      expect replies.count(reply => reply.contains(refusal)) == 1
      (holder, other, name) = if replies[1].contains(refusal) {
        (0, 1, "Tú")
      } else {
        (1, 0, "Bình")
      }

      expect chosen[holder].open_cases() == [1] and mai.open_cases().is_empty()
      expect chosen[other].client.send(Server.cases.file(1)) fails e and e.kind is :not_found
      expect passes(team) == ["Mai to {name}"]
    })
  })
}

test "6: the caller's next call is kept for the colleague" with scenarios {
  play(() => {
    Office { team, mai, tu, .. } = new_office()
    mai.pass(1, tu)
    tu.client.send(Server.advising.close(1, :advised))
    expect team.summary(1).passed_by is none
    _ = team.record_alone(lan)
    [review] = team.to_review() else panic("there should be one match")
    team.confirm(review)
    expect team.summary(2).status is :kept and team.summary(2).adviser == "Tú"
    expect available(tu.client) == [2] and available(mai.client).is_empty()
  })
}

test "7: the mark outlasts a restart, and ends when the case is handed back"
    with scenarios, test_tabs {
  play(() => {
    Office { team, mai, tu, binh, .. } = new_office()
    mai.pass(1, tu)
    kill()
    start([])
    expect tu.open_cases() == [1] and tu.marks() == ["Passed on by Mai"]
    tu.client.send(Server.advising.hand_back(1))
    expect team.summary(1).passed_by is none

    next = [copy binh, copy tu][each(0, 1)]
    team.take_case(next.client, 1)
    expect next.open_cases() == [1] and next.marks().is_empty()
  })
}

test "colleagues are listed by name, with a conflict or not, and there may be none"
    with scenarios, test_tabs {
  play(() => {
    Office { team, mai, tu, binh, .. } = new_office()
    others = [hire("yen", "Yến", :adviser), hire("anh", "Ánh", :adviser), copy tu, copy binh]
    team.take_case(tu.client, team.record_confirmed(hung, tam))
    tab = mai.choose("Tú")
    expect tab.texts(css("dialog label")) == ["Ánh", "Bình", "Tú", "Yến"]
    tab.click("Cancel")

    for other in others {
      team.coordinator.send(Server.people.set_disabled(other.id, true))
    }

    tab.click("Pass to a colleague")
    expect tab.is_visible("The team has no other adviser.") and tab.is_disabled("Pass it on")
  })
}

test "no case is passed with nobody chosen, or with a note half written" with scenarios, test_tabs {
  play(() => {
    mai = new_office().mai
    tab = mai.client.open_tab("/cases/1")
    tab.click("Pass to a colleague")
    tab.click("Pass it on")
    expect mai.open_cases() == [1]
    tab.click("Cancel")
    tab.type("New note", "She would")
    tab.click("Pass to a colleague")
    expect tab.is_visible("First add the note that you're writing, or clear it.")
    expect not tab.is_visible("Pass it on")
  })
}

test "passing a case is in Vietnamese too" with scenarios, test_tabs {
  play(() => {
    Office { team, mai, tu, binh, .. } = new_office()
    tab = mai.client.open_tab("/cases/1?lang=vi")
    tab.click("Chuyển cho đồng nghiệp")
    team.coordinator.send(Server.people.set_disabled(binh.id, true))
    tab.click("Bình")
    tab.click("Chuyển hồ sơ")
    expect tab.is_visible("Việc chuyển hồ sơ không thành công.")
    tab.click("Tú")
    tab.click("Chuyển hồ sơ")
    expect tu.client.open_tab("/?lang=vi").is_visible("Do Mai chuyển giao")
    expect team.hoa.open_tab("/cases/1?lang=vi").is_visible("Mai chuyển hồ sơ cho Tú")
  })
}

// ## Where a pass meets the older rules

test "a returning caller's case can be passed to anyone, though they have another adviser"
    with scenarios {
  play(() => {
    Office { team, mai, tu, binh, .. } = new_office()
    team.take_case(mai.client, team.record_confirmed(lan, tam))
    mai.pass(1, tu)
    mai.pass(2, binh)
    expect tu.open_cases() == [1] and binh.open_cases() == [2]
  })
}

test "a colleague who has heard the other side is refused, and nothing changes" with scenarios {
  play(() => {
    Office { team, mai, tu, binh, .. } = new_office()
    (caller, opponent) = each((hung, tam), (tam, lan))
    team.take_case(tu.client, team.record_confirmed(caller, opponent))
    match each(0..4) {
      0 => tu.client.send(Server.advising.close(2, :advised))
      1 => tu.client.send(Server.advising.hand_back(2))
      2 => tu.pass(2, hire("vy", "Vy", :adviser))
      else => {}
    }

    before = team.summary(1)
    expect mai.pass(1, tu) fails e and e.kind is :forbidden and e.message == refusal
    expect team.summary(1) == before and passes(team).is_empty()
    mai.pass(1, binh)
  })
}

test "a colleague who heard the other side at the desk is refused" with scenarios {
  play(() => {
    Office { team, hoa, mai, .. } = new_office()
    _ = team.record_confirmed(hung, tam)
    team.coordinator.send(Server.people.set_role(hoa.id, :adviser))
    expect mai.pass(1, hoa) fails e and e.message == refusal
  })
}

test "no case is passed on until its match is reviewed, and the holder isn't told why"
    with scenarios {
  play(() => {
    Office { team, mai, tu, .. } = new_office()
    _ = team.record_alone(each(lan, hung))
    expect mai.pass(1, tu) fails e and e.kind is :forbidden and e.message == refusal
    team.dismiss(team.to_review()[0])
    mai.pass(1, tu)
  })
}

test "everyone who has held a case has heard it, even if they only passed it on" with scenarios {
  play(() => {
    Office { team, mai, tu, binh, .. } = new_office()
    mai.pass(1, tu)
    tu.pass(1, binh)
    _ = team.record_confirmed(hung, tam)
    expect [mai, tu, binh].all(adviser => available(adviser.client).is_empty())
  })
}

test "a colleague loses a passed case to a late match, and can have it again if that's undone"
    with scenarios {
  play(() => {
    Office { team, mai, tu, .. } = new_office()
    team.take_case(tu.client, team.record_alone(stranger(1)))
    tu.client.send(Server.advising.close(2, :advised))
    mai.pass(1, tu)
    team.coordinator.send(Server.matches.add(1, 1, 2, 0))
    team.confirm(team.to_review()[0])
    expect tu.client.send(Server.advising.workload()).withdrawn == [1]
      and tu.open_cases().is_empty()

    confirmed = copy team.hoa.send(Server.matches.of_case(1))[0]
    team.coordinator.send(Server.matches.reopen(Seen.of(confirmed.pair)))
    team.dismiss(team.to_review()[0])
    team.take_case(mai.client, 1)
    mai.pass(1, tu)
    expect tu.client.send(Server.advising.workload()).withdrawn.is_empty()
      and tu.open_cases() == [1]
  })
}

test "a colleague who is passed one side as the other reaches them gets just one" with scenarios {
  play(() => {
    Office { team, mai, tu, binh, .. } = new_office()
    _ = team.record_confirmed(hung, tam)
    is_passed = each(true, false)
    if is_passed { team.take_case(binh.client, 2) }
    taking = Server.advising.take_case(Seen.of(team.summary(2)))
    simulate(only: [], () => {
      _ = tasks.all(
        () => mai.client.post_call(Server.advising.pass_on(1, tu.id)),
        () => if is_passed {
          binh.client.post_call(Server.advising.pass_on(2, tu.id))
        } else {
          tu.client.post_call(taking)
        },
      )
      expect tu.open_cases().size == 1
    })
  })
}

test "a case that's passed as its colleague leaves stays with its holder, or goes to the queue"
    with scenarios {
  play(() => {
    Office { team, mai, tu, binh, .. } = new_office()
    leaving =
      each(Server.people.set_disabled(tu.id, true), Server.people.set_role(tu.id, :coordinator))
    simulate(only: [], () => {
      (reply, _) = tasks.all(
        () => mai.client.post_call(Server.advising.pass_on(1, tu.id)),
        () => team.coordinator.send(leaving),
      )
      is_refused = reply.contains(refusal)
      expect mai.open_cases().has(1) == is_refused and available(binh.client).has(1) != is_refused
    })
  })
}

test "a case that's passed to someone whose invitation is withdrawn still names them"
    with scenarios {
  play(() => {
    Office { team, mai, binh, .. } = new_office()
    team.coordinator.send(Server.people.invite("Vy", "vy@example.com", :adviser))
    vy_id = id_of(team.coordinator, "vy")
    mai.client.send(Server.advising.pass_on(1, vy_id))
    team.coordinator.send(Server.people.withdraw(vy_id))
    expect available(binh.client) == [1] and passes(team) == ["Mai to Vy"]
  })
}
