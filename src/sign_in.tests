// How long a sign-in lasts, and what an open screen does when it ends.
import test_tabs { BrowserTab, css, wait }
import server/scenarios { TestClient, kill, move_clock, start }
import ./account { sign_in_by_form, signed_in }
import ./hotline { Team, hung, lan, new_team, stranger }
import ./main { play }
import ./notes
import ./people { colleague }

fn is_signed_in(client: TestClient) -> Bool {
  _ = client.send(Server.account.me()) catch e {
    expect e.kind is :signed_out
    return false
  }

  true
}

fn is_locked(tab: BrowserTab) -> Bool {
  tab.is_visible("Your session has ended.") and not tab.screen().contains("Lan")
}

fn half_typed_note(team: Team) -> BrowserTab {
  team.take_case(team.mai, team.record(lan, hung))
  team.mai.send(Server.notes.add(1, "Lan would settle."))
  tab = team.mai.open_tab("/cases/1")
  tab.type("New note", "She has the land")
  tab
}

test "after an hour the screen hides a case, and keeps a half-typed note for its author"
    with scenarios, test_tabs {
  play(() => {
    team = new_team()
    tab = half_typed_note(team)
    wait(59m)
    expect tab.is_visible("Lan would settle.")
    wait(2m)
    expect is_locked(tab)
    expect team.mai.send(Server.notes.of_case(1)) fails e and e.kind is :signed_out

    sign_in_by_form(tab, "mai", "a-password")
    expect tab.is_visible("Lan would settle.") and tab.value("New note") == "She has the land"
    tab.click("Add note")
    expect tab.texts(css(".note p")) == ["Lan would settle.", "She has the land"]
  })
}

test "a half-typed call or correction is kept too" with scenarios, test_tabs {
  play(() => {
    team = new_team()
    _ = team.record(lan, hung)
    tab = team.hoa.open_tab(each("/new-call", "/cases/1/correct"))
    tab.type("Question", "Who pays Lan")
    wait(61m)
    expect is_locked(tab)
    sign_in_by_form(tab, "hoa", "a-password")
    expect tab.value("Question") == "Who pays Lan"
  })
}

test "whoever else signs in on that screen gets neither the case nor the typing"
    with scenarios, test_tabs {
  play(() => {
    tab = half_typed_note(new_team())
    wait(61m)
    sign_in_by_form(tab, each("son", "admin"), "a-password")
    expect tab.browser_messages().is_empty()
    expect tab.is_visible("Sign out") and tab.count(css("#new-note")) == 0
    expect not tab.screen().contains("settle") and not tab.screen().contains("She has")
  })
}

test "no screen stays signed in by following other people's work" with scenarios, test_tabs {
  set_time_limit(10m)
  play(() => {
    team = new_team()
    _ = team.record(lan, hung)
    tab = team.coordinator.open_tab(each("/", "/cases", "/cases/1", "/matches", "/people"))
    for number in 0..3 {
      wait(19m)
      _ = team.record(stranger(number), lan)
    }

    wait(4m)
    expect is_locked(tab) and not is_signed_in(team.coordinator)
  })
}

test "nor does one by catching up after an outage" with scenarios, test_tabs {
  play(() => {
    tab = half_typed_note(new_team())
    wait(40m)
    if each(true, false) {
      start([])
    } else {
      tab.set_network(:offline)
      wait(1m)
      tab.set_network(:ok)
    }

    wait(21m)
    expect is_locked(tab)
  })
}

test "a tab that was in the background hides its case as it comes back" with scenarios, test_tabs {
  play(() => {
    tab = half_typed_note(new_team())
    tab.hide()
    wait(61m)
    tab.show()
    expect is_locked(tab)
  })
}

test "a screen that can't reach the server hides its case too" with scenarios, test_tabs {
  play(() => {
    tab = half_typed_note(new_team())
    tab.set_network(:offline)
    wait(61m)
    tab.click("Continue")
    wait(1m)
    expect not tab.screen().contains("Lan")

    tab.set_network(:ok)
    wait(1m)
    expect is_locked(tab)
    sign_in_by_form(tab, "mai", "a-password")
    expect tab.is_visible("Lan would settle.") and tab.value("New note") == "She has the land"
  })
}

// A computer's timers stop while it sleeps, and its clock goes on.
fn sleep_and_wake_offline(tab: BrowserTab, time: Duration) {
  tab.set_network(:offline)
  move_clock(time)
}

fn shows_case(tab: BrowserTab) -> Bool {
  ["settle", "She has", "Whose land", "Lan", "Hùng", "0912"].any(it => tab.screen().contains(it))
}

test "a computer that wakes offline hides its case, even if someone clicks or types at once"
    with scenarios, test_tabs {
  play(() => {
    tab = half_typed_note(new_team())
    sleep_and_wake_offline(tab, 14h)
    match each("nothing", "click", "key") {
      "click" => tab.click(css("h1"))
      "key" => tab.press("a")
      else => {}
    }

    wait(5s)
    expect not shows_case(tab)
    tab.click("Continue")
    wait(1m)
    expect not shows_case(tab)
  })
}

test "a computer that has slept for half an hour still shows its case" with scenarios, test_tabs {
  play(() => {
    tab = half_typed_note(new_team())
    sleep_and_wake_offline(tab, 30m)
    wait(5s)
    expect tab.is_visible("Lan would settle.")
  })
}

test "an unused screen whose sign-in is in use elsewhere comes back at a press"
    with scenarios, test_tabs {
  play(() => {
    team = new_team()
    tab = half_typed_note(team)
    wait(40m)
    expect is_signed_in(team.mai)
    wait(21m)
    expect not tab.screen().contains("Lan")
    tab.click("Continue")
    expect tab.is_visible("Lan would settle.") and tab.value("New note") == "She has the land"
  })
}

test "a screen that's in use hides its case after 12 hours" with scenarios, test_tabs {
  set_time_limit(5m)
  play(() => {
    tab = half_typed_note(new_team())
    for half_hours in 1..24 {
      wait(30m)
      tab.type("New note", "Point {half_hours}")
    }

    wait(31m)
    expect is_locked(tab)
  })
}

test "typing counts as use" with scenarios, test_tabs {
  set_time_limit(3m)
  play(() => {
    tab = half_typed_note(new_team())
    wait(50m)
    tab.type("New note", "She has the land certificate")
    wait(50m)
    expect tab.is_visible("Lan would settle.")
    wait(11m)
    expect is_locked(tab)
  })
}

test "a sign-in that's used every half hour lasts for 12 hours" with test_tabs, scenarios {
  play(() => {
    mai = colleague("mai", :adviser)
    for half_hours in 1..=26 {
      wait(30m)
      if half_hours != 24 { expect is_signed_in(mai) == (half_hours < 24) }
    }
  })
}

test "a restart doesn't bring back a sign-in that has ended" with test_tabs, scenarios {
  play(() => {
    mai = colleague("mai", :adviser)
    wait(40m)
    kill()
    start([])
    wait(21m)
    expect not is_signed_in(mai) and is_signed_in(signed_in("mai"))
  })
}
