// Passing a case to a colleague.
import calls { Edit, Seen }
import tasks
import test_tabs { BrowserTab, css, wait }
import server/scenarios { TestClient, kill, start }
import ./account
import ./advising
import ./cases
import ./history
import ./hotline { Team, available, ha, hung, lan, new_team, open_cases, stranger, tam }
import ./main { play }
import ./matches
import ./notes
import ./people { colleague }

const refusal = "Passing the case on didn't go through."

// A pass is shown by people's names, so here those differ from their logins.
fn rename(client: TestClient, login: Str, name: Str) {
  _ = client.send(Server.account.rename(Edit.of(login, name)))
}

fn hire(login: Str, name: Str) -> TestClient {
  adviser = colleague(login, :adviser)
  rename(adviser, login, name)
  adviser
}

// The case is Lan's, against Hùng. This also returns Khoa, who is a third adviser.
fn with_mai_holding_case_1() -> (Team, TestClient) {
  team = new_team()
  rename(team.mai, "mai", "Mai")
  rename(team.son, "son", "Sơn")
  team.take_case(team.mai, team.record(lan, hung))
  (team, hire("khoa", "Khoa"))
}

fn notes_shown(adviser: TestClient) -> List<Text> {
  adviser.send(Server.notes.of_case(1)).map(note => note.text)
}

fn marks(adviser: TestClient) -> List<Text> { adviser.open_tab("/").texts(css(".held .passed")) }

// Who passed case 1 to whom, by its history.
fn passes(team: Team) -> List<Text> {
  lines = team.hoa.send(Server.history.of_case(1)).filter(line => line.what is :passed(_))
  lines.map(line => "{line.who} to {line.colleague}")
}

// Opens case 1 and picks a colleague, but doesn't confirm.
fn choose(holder: TestClient, name: Str) -> BrowserTab {
  tab = holder.open_tab("/cases/1")
  tab.click("Pass to a colleague")
  tab.click(name)
  tab
}

// ## On the page

test "a holder passes their case from its screen, whatever the network does"
    with scenarios, test_tabs {
  play(() => {
    (team, khoa) = with_mai_holding_case_1()
    tab = choose(team.mai, "Sơn")
    expect tab.texts(css("dialog label")) == ["Khoa", "Sơn"] and open_cases(team.mai) == [1]
    tab.set_network(each(:ok, :lost_request(1), :lost_reply(1)))
    tab.click("Pass it on")
    wait(45s)
    expect tab.address() == "/" and tab.is_visible("You have no open cases.")
    expect marks(team.son) == ["Passed on by Mai"] and available(khoa).is_empty()

    desk = team.hoa.open_tab("/cases/1")
    expect desk.has_text(css("main > header"), "Adviser: Sơn")
    expect desk.texts(css(".history p")) == ["Call recorded", "Taken", "Mai passed it to Sơn"]

    his = team.son.open_tab("/cases/1")
    expect his.is_visible("Whose land is it?") and his.is_visible("0912 345 678")
    expect his.has_text(css("main > header"), "Passed on by Mai")
    his.type("New note", "She has the deed.")
    his.click("Add note")
    his.click("Close case")
    his.click("Advice given")
    his.click("Close it")
    expect team.summary(1).status is :closed and notes_shown(team.son) == ["She has the deed."]
  })
}

test "colleagues are listed by name, with a conflict or not, and there may be none"
    with scenarios, test_tabs {
  play(() => {
    (team, _) = with_mai_holding_case_1()
    _ = (hire("yen", "Yến"), hire("anh", "Ánh"))
    team.take_case(team.son, team.record_confirmed(hung, tam))
    tab = choose(team.mai, "Sơn")
    expect tab.texts(css("dialog label")) == ["Ánh", "Khoa", "Sơn", "Yến"]
    tab.click("Cancel")

    for login in ["yen", "anh", "son", "khoa"] {
      team.coordinator.send(Server.people.set_disabled(team.id_of(login), true))
    }

    tab.click("Pass to a colleague")
    expect tab.is_visible("The team has no other adviser.") and tab.is_disabled("Pass it on")
  })
}

test "no case is passed with nobody chosen, or with a note half written" with scenarios, test_tabs {
  play(() => {
    (team, _) = with_mai_holding_case_1()
    tab = team.mai.open_tab("/cases/1")
    tab.click("Pass to a colleague")
    tab.click("Pass it on")
    expect open_cases(team.mai) == [1]
    tab.click("Cancel")
    tab.type("New note", "She would")
    tab.click("Pass to a colleague")
    expect tab.is_visible("First add the note that you're writing, or clear it.")
    expect not tab.is_visible("Pass it on")
  })
}

test "passing a case is in Vietnamese too" with scenarios, test_tabs {
  play(() => {
    (team, khoa) = with_mai_holding_case_1()
    tab = team.mai.open_tab("/cases/1?lang=vi")
    tab.click("Chuyển cho đồng nghiệp")
    team.coordinator.send(Server.people.set_disabled(team.id_of("khoa"), true))
    tab.click("Khoa")
    tab.click("Chuyển hồ sơ")
    expect tab.is_visible("Việc chuyển hồ sơ không thành công.")
    tab.click("Sơn")
    tab.click("Chuyển hồ sơ")
    expect team.son.open_tab("/?lang=vi").is_visible("Do Mai chuyển giao")
    expect team.hoa.open_tab("/cases/1?lang=vi").is_visible("Mai chuyển hồ sơ cho Sơn")
  })
}

// ## What a pass changes

test "whoever passes a case loses it, and notes stay with their author" with scenarios, test_tabs {
  play(() => {
    (team, _) = with_mai_holding_case_1()
    team.mai.send(Server.notes.add(1, "She would settle."))
    team.pass(team.mai, 1, "son")
    expect team.mai.send(Server.cases.file(1)) fails e and e.kind is :not_found
    expect notes_shown(team.mai) fails e and e.kind is :forbidden
    expect team.mai.send(Server.notes.add(1, "More.")) fails e and e.kind is :forbidden
    expect team.mai.send(Server.advising.close(1, :advised)) fails e and e.kind is :forbidden

    expect notes_shown(team.son).is_empty()
    team.son.send(Server.notes.add(1, "She has the deed."))
    team.pass(team.son, 1, "mai")
    expect marks(team.mai) == ["Passed on by Sơn"]
      and notes_shown(team.mai) == ["She would settle."]
    expect team.hoa.open_tab("/cases/1").texts(css(".history p"))
      == ["Call recorded", "Taken", "Mai passed it to Sơn", "Sơn passed it to Mai"]
  })
}

test "the mark outlasts a restart, and ends when the case is handed back"
    with scenarios, test_tabs {
  play(() => {
    (team, khoa) = with_mai_holding_case_1()
    team.pass(team.mai, 1, "son")
    kill()
    start([])
    expect open_cases(team.son) == [1] and marks(team.son) == ["Passed on by Mai"]
    team.son.send(Server.advising.hand_back(1))
    expect team.summary(1).passed_by is none

    next = [copy khoa, copy team.son][each(0, 1)]
    team.take_case(next, 1)
    expect open_cases(next) == [1] and marks(next).is_empty()
  })
}

test "the caller's next call is kept for the colleague" with scenarios {
  play(() => {
    (team, _) = with_mai_holding_case_1()
    team.pass(team.mai, 1, "son")
    team.son.send(Server.advising.close(1, :advised))
    expect team.summary(1).passed_by is none
    _ = team.record_alone(lan)
    [review] = team.to_review() else panic("there should be one match")
    team.confirm(review)
    expect team.summary(2).status is :kept and team.summary(2).adviser == "Sơn"
    expect available(team.son) == [2] and available(team.mai).is_empty()
  })
}

test "a returning caller's case can be passed to anyone, though they have another adviser"
    with scenarios {
  play(() => {
    (team, khoa) = with_mai_holding_case_1()
    team.take_case(team.mai, team.record_confirmed(lan, tam))
    team.pass(team.mai, 1, "son")
    team.pass(team.mai, 2, "khoa")
    expect open_cases(team.son) == [1] and open_cases(khoa) == [2]
  })
}

test "everyone who has held a case has heard it, even if they only passed it on" with scenarios {
  play(() => {
    (team, khoa) = with_mai_holding_case_1()
    team.pass(team.mai, 1, "son")
    team.pass(team.son, 1, "khoa")
    _ = team.record_confirmed(hung, tam)
    expect [team.mai, team.son, khoa].all(adviser => available(adviser).is_empty())
  })
}

test "a colleague loses a passed case to a late match, and can have it again if that's undone"
    with scenarios {
  play(() => {
    (team, _) = with_mai_holding_case_1()
    team.take_case(team.son, team.record_alone(stranger(1)))
    team.son.send(Server.advising.close(2, :advised))
    team.pass(team.mai, 1, "son")
    team.coordinator.send(Server.matches.add(1, 1, 2, 0))
    team.confirm(team.to_review()[0])
    expect team.son.send(Server.advising.workload()).withdrawn == [1]
      and open_cases(team.son).is_empty()

    confirmed = copy team.hoa.send(Server.matches.of_case(1))[0]
    team.review_again(confirmed.pair)
    team.dismiss(team.to_review()[0])
    team.take_case(team.mai, 1)
    team.pass(team.mai, 1, "son")
    expect team.son.send(Server.advising.workload()).withdrawn.is_empty()
      and open_cases(team.son) == [1]
  })
}

test "a case that's passed to someone whose invitation is withdrawn still names them"
    with scenarios {
  play(() => {
    (team, khoa) = with_mai_holding_case_1()
    team.coordinator.send(Server.people.invite("Vy", "vy@example.com", :adviser))
    vy_id = team.id_of("vy")
    team.mai.send(Server.advising.pass_on(1, vy_id))
    team.coordinator.send(Server.people.withdraw(vy_id))
    expect available(khoa) == [1] and passes(team) == ["Mai to Vy"]
  })
}

// ## Refusals

test "only the holder of an open case passes it, and only to another adviser" with scenarios {
  play(() => {
    (team, khoa) = with_mai_holding_case_1()
    for other in [copy team.son, copy team.hoa, copy team.coordinator] {
      expect other.send(Server.advising.pass_on(1, team.id_of("khoa"))) fails e
        and e.message == refusal
    }

    for id in [team.id_of("mai"), team.id_of("hoa"), team.id_of("admin"), "nobody"] {
      expect team.mai.send(Server.advising.pass_on(1, id)) fails e and e.message == refusal
    }

    for number in [team.record(ha, tam), 99] {
      expect team.pass(team.mai, number, "son") fails e and e.message == refusal
    }

    team.mai.send(Server.advising.close(1, :advised))
    expect team.pass(team.mai, 1, "son") fails e and e.message == refusal
    expect passes(team).is_empty() and team.summary(1).adviser == "Mai"
  })
}

test "a colleague who leaves after being chosen is refused, and the holder is told"
    with scenarios, test_tabs {
  play(() => {
    (team, _) = with_mai_holding_case_1()
    tab = choose(team.mai, "Sơn")
    team.coordinator.send(
      each(
        Server.people.set_disabled(team.id_of("son"), true),
        Server.people.set_role(team.id_of("son"), :intake),
      )
    )
    wait(10s)
    tab.click("Pass it on")
    expect tab.is_visible(refusal) and open_cases(team.mai) == [1] and passes(team).is_empty()

    tab.click("Cancel")
    tab.click("Pass to a colleague")
    expect tab.texts(css("dialog label")) == ["Khoa"]
  })
}

test "a colleague who has heard the other side is refused, and nothing changes" with scenarios {
  play(() => {
    (team, khoa) = with_mai_holding_case_1()
    (caller, opponent) = each((hung, tam), (tam, lan))
    team.take_case(team.son, team.record_confirmed(caller, opponent))
    match each(0..4) {
      0 => team.son.send(Server.advising.close(2, :advised))
      1 => team.son.send(Server.advising.hand_back(2))
      2 => {
        _ = hire("vy", "Vy")
        team.pass(team.son, 2, "vy")
      }
      else => {}
    }

    before = team.summary(1)
    expect team.pass(team.mai, 1, "son") fails e and e.kind is :forbidden and e.message == refusal
    expect team.summary(1) == before and passes(team).is_empty()
    team.pass(team.mai, 1, "khoa")
  })
}

test "a colleague who heard the other side at the desk is refused" with scenarios {
  play(() => {
    (team, _) = with_mai_holding_case_1()
    _ = team.record_confirmed(hung, tam)
    team.coordinator.send(Server.people.set_role(team.id_of("hoa"), :adviser))
    expect team.pass(team.mai, 1, "hoa") fails e and e.message == refusal
  })
}

test "no case is passed on until its match is reviewed, and the holder isn't told why"
    with scenarios {
  play(() => {
    (team, _) = with_mai_holding_case_1()
    _ = team.record_alone(each(lan, hung))
    expect team.pass(team.mai, 1, "son") fails e and e.kind is :forbidden and e.message == refusal
    team.dismiss(team.to_review()[0])
    team.pass(team.mai, 1, "son")
  })
}

// ## Races

test "the tab whose pass comes second is told that it didn't go through" with scenarios, test_tabs {
  play(() => {
    (team, _) = with_mai_holding_case_1()
    (first, second) = (choose(team.mai, "Sơn"), choose(team.mai, "Khoa"))
    second.set_network(:late_request(each(10ms, 2s)))
    second.click("Pass it on")
    first.click("Pass it on")
    wait(3s)
    expect first.address() == "/" and second.is_visible(refusal) and passes(team) == ["Mai to Sơn"]
  })
}

test "of two passes at the same moment, exactly one goes through" with scenarios {
  play(() => {
    (team, khoa) = with_mai_holding_case_1()
    (chosen, ids) = ([copy team.son, copy khoa], [team.id_of("son"), team.id_of("khoa")])
    simulate(only: [], () => {
      replies = tasks.map_index(2, i => team.mai.post_call(Server.advising.pass_on(1, ids[i])))
      expect replies.count(reply => reply.contains(refusal)) == 1
      (holder, other, name) = if replies[1].contains(refusal) {
        (0, 1, "Sơn")
      } else {
        (1, 0, "Khoa")
      }

      expect open_cases(chosen[holder]) == [1] and open_cases(team.mai).is_empty()
      expect chosen[other].send(Server.cases.file(1)) fails e and e.kind is :not_found
      expect passes(team) == ["Mai to {name}"]
    })
  })
}

test "a colleague who is passed one side as the other reaches them gets just one" with scenarios {
  play(() => {
    (team, khoa) = with_mai_holding_case_1()
    _ = team.record_confirmed(hung, tam)
    is_passed = each(true, false)
    if is_passed { team.take_case(khoa, 2) }
    son_id = team.id_of("son")
    taking = Server.advising.take_case(Seen.of(team.summary(2)))
    simulate(only: [], () => {
      _ = tasks.all(
        () => team.mai.post_call(Server.advising.pass_on(1, son_id)),
        () => if is_passed {
          khoa.post_call(Server.advising.pass_on(2, son_id))
        } else {
          team.son.post_call(taking)
        },
      )
      expect open_cases(team.son).size == 1
    })
  })
}

test "a case that's passed as its colleague leaves stays with its holder, or goes to the queue"
    with scenarios {
  play(() => {
    (team, khoa) = with_mai_holding_case_1()
    son_id = team.id_of("son")
    leaving =
      each(Server.people.set_disabled(son_id, true), Server.people.set_role(son_id, :coordinator))
    simulate(only: [], () => {
      (reply, _) = tasks.all(
        () => team.mai.post_call(Server.advising.pass_on(1, son_id)),
        () => team.coordinator.send(leaving),
      )
      is_refused = reply.contains(refusal)
      expect open_cases(team.mai).has(1) == is_refused and available(khoa).has(1) != is_refused
    })
  })
}
