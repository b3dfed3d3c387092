import calls { Edit, Seen }
import server/access_test { Customer }
import server/scenarios { TestClient, anonymous }
import server/two_worlds
import ../share/terms { Party }
import ./account { signed_in }
import ./advising
import ./cases
import ./hotline { binh, call, hung, lan, new_team, tam }
import ./intake
import ./main { play }
import ./notes
import ./people { colleague, invited }

// Everyone works on the same cases, so this tests the roles. It finds each export by itself.
test "each route refuses the roles that it isn't for" with scenarios {
  set_time_limit(5m)
  access_test.run(play, set_up_team, [:shared("/*")])
}

test "only a coordinator can tell what a colleague's email address is" with scenarios {
  set_time_limit(5m)
  two_worlds.run(play, worlds => {
    (admin, hoa) = (signed_in("admin"), colleague("hoa", :intake))
    _ = worlds.secretly_either(
      owner: admin,
      outsiders: [hoa, anonymous()],
      () => admin.post_call(Server.people.invite("Ann", "ann@example.com", :adviser)),
      () => admin.post_call(Server.people.invite("Ann", "amy@example.com", :adviser)),
    )
  })
}

test "no route tells an adviser anything of the other side's call" with scenarios {
  set_time_limit(5m)
  two_worlds.run(play, worlds => {
    team = new_team()
    team.take_case(team.mai, team.record(lan, hung))
    _ = worlds.secretly_either(
      owner: team.hoa,
      outsiders: [copy team.mai],
      () => team.hoa.post_call(
        Server.intake.record(call(hung, tam, question: "I moved the fence."))
      ),
      () => team.hoa.post_call(Server.intake.record(call(hung, binh, question: "I'll sue."))),
    )
    team.confirm(team.to_review()[0])
  })
}

test "no route tells an adviser the question of a case that they could take" with scenarios {
  set_time_limit(5m)
  two_worlds.run(
    play,
    worlds => {
      team = new_team()
      _ = worlds.secretly_either(
        owner: team.hoa,
        outsiders: [copy team.mai],
        () => team.hoa.post_call(
          Server.intake.record(call(hung, lan, question: "I moved the fence."))
        ),
        () => team.hoa.post_call(Server.intake.record(call(hung, lan, question: "I'll sue."))),
      )
    },
    except: ["POST /_calls/advising/take_case"],
  )
}

// Each role's list says what it may use, so a route that's added later has to refuse it too.
fn all_routes_except(allowed: Str) -> Text {
  "/_calls/* except /_calls/account/* /_calls/reset/* /_calls/session /_calls/sign_out {allowed}"
}

const for_advisers = """
  /_calls/advising/* /_calls/notes/* /_calls/cases/* /_calls/search/find
  /_calls/returning/other_calls
  """

const for_intake_workers = """
  /_calls/intake/* /_calls/hints/*
  /_calls/cases/* /_calls/search/find /_calls/overview/* /_calls/history/of_case
  /_calls/matches/of_case /_calls/roster/for_case /_calls/returning/other_calls
  """

fn set_up_team(name: Str) -> Customer {
  admin = signed_in("admin")
  (worker, adviser) = (colleague("desk-{name}", :intake), colleague(name, :adviser))
  (leaver, leaver_id) = invited("left-{name}", :coordinator)
  admin.send(Server.people.set_disabled(leaver_id, true))
  for _ in 0..2 { _ = worker.send(Server.intake.record(call(lan, hung))) }
  corrected = worker.send(Server.intake.record(call(hung, lan)))
  _ = worker.send(Server.intake.correct(corrected, Edit.of(call(hung, lan), call(lan, hung))))
  adviser.send(Server.advising.close(new_case_for(adviser, worker, "{name} 1"), :advised))
  adviser.send(Server.advising.hand_back(new_case_for(adviser, worker, "{name} 2")))
  number = new_case_for(adviser, worker, "{name} 3")
  adviser.send(Server.notes.add(number, "Advised {name}."))
  _ = adviser.send(Server.notes.of_case(number))
  Customer {
    people: [copy worker, copy adviser],
    staff: [copy admin],
    staff_only: ["/_calls/people/*"],
    refused: [
      (worker, all_routes_except(for_intake_workers)),
      (adviser, all_routes_except(for_advisers)),
      (leaver, all_routes_except("")),
    ],
  }
}

fn new_case_for(adviser: TestClient, worker: TestClient, name: Str) -> Int {
  number = worker.send(Server.intake.record(call(Party { name }, Party { name: "Ms {name}" })))
  adviser.send(Server.advising.take_case(Seen.of(adviser.send(Server.cases.file(number)).summary)))
  number
}
