import tasks
import test_tabs { becomes_true, css, wait }
import server/scenarios { kill, start }
import ./hotline { available, binh, hung, lan, new_team, tam }
import ./main { play }
import ./people { id_of }
import ./roles { Role }

const for_another = "That case has to go to another adviser."

test "an adviser can't take both sides, whichever they take first" with scenarios {
  play(() => {
    team = new_team()
    _ = (team.record(lan, hung), team.record_confirmed(hung, tam))
    (first, second) = each((1, 2), (2, 1))
    team.take_case(team.mai, first)
    kill()
    start([])
    expect available(team.mai).is_empty() and available(team.son) == [second]
    expect team.take_case(team.mai, second) fails e and e.message == for_another
    expect team.mai.send(Server.cases.file(second)) fails e and e.kind is :not_found
    team.take_case(team.son, second)
  })
}

test "an adviser who takes both sides at once gets just one" with scenarios {
  play(() => {
    team = new_team()
    _ = (team.record(lan, hung), team.record_confirmed(hung, lan))
    takes = [1, 2].map(number => Server.advising.take_case(Seen.of(team.summary(number))))
    simulate(only: [], () => {
      replies = tasks.map_index(2, i => team.mai.post_call(takes[i]))
      expect replies.count(reply => reply.contains(for_another)) == 1
      expect team.mai.send(Server.advising.workload()).open.size == 1
    })
  })
}

test "of two advisers who take a case at once, one is told that it's gone" with scenarios {
  play(() => {
    team = new_team()
    taking = Server.advising.take_case(Seen.of(team.summary(team.record(lan, hung))))
    advisers = [copy team.mai, copy team.son]
    simulate(only: [], () => {
      replies = tasks.map_index(2, i => advisers[i].post_call(taking))
      expect replies.count(reply => reply.contains("already been taken")) == 1
      expect advisers.sum(adviser => adviser.send(Server.advising.workload()).open.size) == 1
    })
  })
}

test "a case that's taken while its other side calls is taken first, or not at all" with scenarios {
  play(() => {
    team = new_team()
    taking = Server.advising.take_case(Seen.of(team.summary(team.record(lan, hung))))
    simulate(only: [], () => {
      (reply, number) = tasks.all(() => team.mai.post_call(taking), () => team.record(hung, tam))
      expect team.summary(1).status == if reply.contains("on hold") { :in_review } else { :open }
      expect team.summary(number).status is :in_review
    })
  })
}

test "a case that's taken while its adviser is disabled ends up in the queue" with scenarios {
  play(() => {
    team = new_team()
    taking = Server.advising.take_case(Seen.of(team.summary(team.record(lan, hung))))
    disabling = Server.people.set_disabled(id_of(team.coordinator, "mai"), true)
    simulate(only: [], () => {
      _ = tasks.all(() => team.mai.post_call(taking), () => team.coordinator.send(disabling))
      expect available(team.son) == [1]
    })
  })
}

test "a case that's taken while its adviser is given another role ends up in the queue"
    with scenarios {
  play(() => {
    team = new_team()
    taking = Server.advising.take_case(Seen.of(team.summary(team.record(lan, hung))))
    moving =
      Server.people.set_role(id_of(team.coordinator, "mai"), each(Role.intake, Role.coordinator))
    simulate(only: [], () => {
      _ = tasks.all(() => team.mai.post_call(taking), () => team.coordinator.send(moving))
      expect available(team.son) == [1]
    })
  })
}

test "an unreviewed match holds up the earlier case as well as the new one" with scenarios {
  play(() => {
    team = new_team()
    _ = (team.record(lan, hung), team.record(hung, tam))
    expect available(team.mai).is_empty()
    for number in [1, 2] {
      expect team.take_case(team.mai, number) fails e and e.message.contains("possible match")
    }

    team.dismiss(team.to_review()[0])
    for number in [1, 2] { team.take_case(team.mai, number) }
  })
}

test "two callers who are against the same person may share an adviser" with scenarios {
  play(() => {
    team = new_team()
    team.take_case(team.mai, team.record(lan, hung))
    team.take_case(team.mai, team.record_confirmed(binh, hung))
  })
}

test "an intake worker who becomes an adviser has heard from their callers" with scenarios {
  play(() => {
    team = new_team()
    _ = (team.record(lan, hung), team.record_confirmed(hung, tam))
    expect team.take_case(team.hoa, 2) fails e and e.message == "That's only for advisers."
    team.coordinator.send(Server.people.set_role(id_of(team.coordinator, "hoa"), :adviser))
    expect team.take_case(team.hoa, 2) fails e and e.message == for_another
  })
}

test "an adviser reads the question and the phone number only after taking the case"
    with scenarios {
  play(() => {
    team = new_team()
    unheard = team.mai.send(Server.cases.file(team.record(lan, hung)))
    expect unheard.question is none and unheard.phone == ""
    team.take_case(team.mai, 1)
    heard = team.mai.send(Server.cases.file(1))
    expect heard.question == "Whose land is it?" and heard.phone == "0912 345 678"
  })
}

// ## Through the page

test "an adviser takes a case from their desk, whatever the network does"
    with scenarios, test_tabs {
  play(() => {
    team = new_team()
    _ = (team.record(lan, hung), team.record_confirmed(hung, tam), team.record_confirmed(binh, tam))
    tab = team.mai.open_tab("/")
    expect tab.texts(css(".available button")) == ["Take case 1", "Take case 2", "Take case 3"]
    tab.set_network(each(:ok, :lost_request(1), :lost_reply(1)))
    tab.click("Take case 1")
    wait(45s)
    expect tab.address() == "/cases/1" and tab.is_visible("Whose land is it?")
    tab.click("Desk")
    expect tab.texts(css(".held a")) == ["Nguyễn Thị Lan against Trần Văn Hùng"]
    expect tab.texts(css(".available button")) == ["Take case 3"]
  })
}

test "an adviser is told if a match has come up since their desk was drawn"
    with scenarios, test_tabs {
  play(() => {
    team = new_team()
    _ = team.record(lan, hung)
    tab = team.mai.open_tab("/")
    tab.set_network(:late_request(2s))
    tab.click("Take case 1")
    _ = team.record(hung, tam)
    expect becomes_true(10s, () => tab.has_text(css("body"), "That case is on hold"))
    expect team.summary(1).status is :in_review
  })
}
