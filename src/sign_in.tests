// How long a sign-in lasts, and what counts as using it.
import test_tabs { wait }
import server/scenarios { TestClient, kill, start }
import ./account { signed_in }
import ./hidden_screens { half_typed_note, is_locked }
import ./hotline { hung, lan, new_team, stranger }
import ./main { play }
import ./people { colleague }

fn is_signed_in(client: TestClient) -> Bool {
  _ = client.send(Server.account.me()) catch e {
    expect e.kind is :signed_out
    return false
  }

  true
}

test "no screen stays signed in by following other people's work" with scenarios, test_tabs {
  set_time_limit(10m)
  play(() => {
    team = new_team()
    _ = team.record(lan, hung)
    tab = team.coordinator.open_tab(each("/", "/cases", "/cases/1", "/matches", "/people"))
    for number in 0..3 {
      wait(19m)
      _ = team.record(stranger(number), lan)
    }

    wait(4m)
    expect is_locked(tab) and not is_signed_in(team.coordinator)
  })
}

test "nor does one by catching up after an outage" with scenarios, test_tabs {
  play(() => {
    tab = half_typed_note(new_team())
    wait(40m)
    if each(true, false) {
      start([])
    } else {
      tab.set_network(:offline)
      wait(1m)
      tab.set_network(:ok)
    }

    wait(21m)
    expect is_locked(tab)
  })
}

test "a screen that's in use hides its case after 12 hours" with scenarios, test_tabs {
  set_time_limit(5m)
  play(() => {
    tab = half_typed_note(new_team())
    for half_hours in 1..24 {
      wait(30m)
      tab.type("New note", "Point {half_hours}")
    }

    wait(31m)
    expect is_locked(tab)
  })
}

test "typing counts as use" with scenarios, test_tabs {
  set_time_limit(3m)
  play(() => {
    tab = half_typed_note(new_team())
    wait(50m)
    tab.type("New note", "She has the land certificate")
    wait(50m)
    expect tab.is_visible("Lan would settle.")
    wait(11m)
    expect is_locked(tab)
  })
}

test "a sign-in that's used every half hour lasts for 12 hours" with test_tabs, scenarios {
  play(() => {
    mai = colleague("mai", :adviser)
    for half_hours in 1..=26 {
      wait(30m)
      if half_hours != 24 { expect is_signed_in(mai) == (half_hours < 24) }
    }
  })
}

test "a restart doesn't bring back a sign-in that has ended" with test_tabs, scenarios {
  play(() => {
    mai = colleague("mai", :adviser)
    wait(40m)
    kill()
    start([])
    wait(21m)
    expect not is_signed_in(mai) and is_signed_in(signed_in("mai"))
  })
}
