import calls { Edit, Seen }
import extra/data_table { Query }
import server/access_test { Customer }
import server/scenarios { TestClient, anonymous }
import server/two_worlds
import ../share/terms { Party }
import ./account { signed_in }
import ./advising
import ./cases
import ./hotline { Team, binh, call, call_against, hung, lan, new_team, stranger, tam }
import ./intake { CallDetails }
import ./main { play }
import ./matches
import ./notes
import ./people { colleague, invited }
import ./returning
import ./search

// Everyone works on the same cases, so this tests the roles. It finds each export by itself.
test "each route refuses the roles that it isn't for" with scenarios {
  set_time_limit(5m)
  access_test.run(play, set_up_team, [:shared("/*")])
}

// two_worlds can't make up a call whose arguments have to agree with what's saved.
fn send_hard_calls(team: Team, outsider: TestClient) {
  details = call(stranger(1), stranger(2))
  number = team.hoa.send(Server.intake.record(details))
  _ = team.record(stranger(2), stranger(3))
  _ = outsider.post_call(Server.intake.correct(number, Edit.of(details, CallDetails {
    ..details,
    topic: :debt,
  })))

  _ = outsider.post_call(Server.matches.add(1, 0, number, 1))
  _ = outsider.post_call(Server.matches.confirm(Seen.of(team.to_review()[0])))
  _ = outsider.post_call(Server.matches.dismiss(Seen.of(team.to_review()[0])))
  _ = outsider.post_call(Server.returning.open_to_all(Seen.of(team.summary(number))))

  // A holder who hands their case back sees whether it's on hold. So this adds the secret calls'
  // opponents from both worlds, and nothing may show which of them matched.
  for party in [tam, binh] {
    _ = outsider.post_call(Server.advising.add_opponent(1, party))
  }
}

test "only a coordinator can tell what a colleague's email address is" with scenarios {
  set_time_limit(5m)
  two_worlds.run(play, worlds => {
    team = new_team()
    _ = worlds.secretly_either(
      owner: team.coordinator,
      outsiders: [copy team.hoa, anonymous()],
      () => team.coordinator.post_call(Server.people.invite("Ann", "ann@example.com", :adviser)),
      () => team.coordinator.post_call(Server.people.invite("Ann", "amy@example.com", :adviser)),
    )
    for outsider in [copy team.hoa, anonymous()] { send_hard_calls(team, outsider) }
  })
}

// Two calls from Hùng, which differ in both the question and the phone number.
fn secret_call(opponent: Party) -> CallDetails {
  CallDetails { ..call(hung, opponent, question: "I moved the fence."), phone: "0987 111 222" }
}

fn other_call(opponent: Party) -> CallDetails {
  CallDetails { ..call(hung, opponent, question: "I'll sue."), phone: "0333 444 555" }
}

// The adviser guesses what's in a case, in each call that could tell them that they're right.
fn try_to_guess(team: Team, adviser: TestClient, number: Int, guess: CallDetails) {
  for search in [guess.phone, "1112", guess.question] {
    _ = adviser.post_call(Server.search.find(Query { search }))
  }

  _ = adviser.post_call(Server.intake.correct(number, Edit.of(guess, call(lan, tam))))
  send_hard_calls(team, adviser)
}

test "no route tells an adviser anything of the other side's call" with scenarios {
  set_time_limit(5m)
  two_worlds.run(play, worlds => {
    team = new_team()
    team.take_case(team.mai, team.record(lan, hung))
    _ = worlds.secretly_either(
      owner: team.hoa,
      outsiders: [copy team.mai],
      () => team.hoa.post_call(Server.intake.record(secret_call(tam))),
      () => team.hoa.post_call(Server.intake.record(other_call(binh))),
    )
    team.confirm(team.to_review()[0])
    try_to_guess(team, team.mai, 2, secret_call(tam))
  })
}

test "no route tells an adviser the question or phone number of a case that they could take"
    with scenarios {
  set_time_limit(5m)
  two_worlds.run(
    play,
    worlds => {
      team = new_team()
      _ = worlds.secretly_either(
        owner: team.hoa,
        outsiders: [copy team.mai],
        () => team.hoa.post_call(Server.intake.record(secret_call(lan))),
        () => team.hoa.post_call(Server.intake.record(other_call(lan))),
      )
      try_to_guess(team, team.mai, 1, secret_call(lan))
    },
    except: ["POST /_calls/advising/take_case"],
  )
}

test "no route tells an adviser a new question or phone number, once another has their case"
    with scenarios {
  set_time_limit(5m)
  two_worlds.run(play, worlds => {
    team = new_team()
    team.take_case(team.mai, team.record(hung, lan))
    team.mai.send(Server.advising.hand_back(1))
    team.take_case(team.son, 1)
    _ = worlds.secretly_either(
      owner: team.coordinator,
      outsiders: [copy team.mai],
      () => team.coordinator.post_call(
        Server.intake.correct(1, Edit.of(call(hung, lan), secret_call(lan)))
      ),
      () => team.coordinator.post_call(
        Server.intake.correct(1, Edit.of(call(hung, lan), other_call(lan)))
      ),
    )
    try_to_guess(team, team.mai, 1, secret_call(lan))
  })
}

// Each role's list says what it may use, so a route that's added later has to refuse it too.
fn all_routes_except(allowed: Str) -> Text { "/_calls/* except {for_everyone} {allowed}" }

const for_everyone = """
  /_calls/account/* /_calls/address/* /_calls/reset/* /_calls/session /_calls/sign_out
  """

const for_advisers = """
  /_calls/advising/* /_calls/notes/* /_calls/cases/* /_calls/search/find
  /_calls/returning/other_calls /_calls/roster/colleagues
  """

const for_intake_workers = """
  /_calls/intake/* /_calls/hints/*
  /_calls/cases/* /_calls/search/find /_calls/overview/* /_calls/history/of_case
  /_calls/matches/of_case /_calls/roster/for_case /_calls/returning/other_calls
  """

fn set_up_team(name: Str) -> Customer {
  admin = signed_in("admin")
  (worker, adviser) = (colleague("desk-{name}", :intake), colleague(name, :adviser))
  (leaver, leaver_id) = invited("left-{name}", :coordinator)
  admin.send(Server.people.set_disabled(leaver_id, true))
  for _ in 0..2 { _ = worker.send(Server.intake.record(call(lan, hung))) }
  corrected = worker.send(Server.intake.record(call(hung, lan)))
  _ = worker.send(Server.intake.correct(corrected, Edit.of(call(hung, lan), call(lan, hung))))
  alone = call_against(lan, [], absence: :nobody)
  _ = worker.send(
    Server.intake.correct(
      worker.send(Server.intake.record(alone)),
      Edit.of(alone, CallDetails { ..alone, absence: :name_not_known }),
    )
  )
  adviser.send(Server.advising.close(new_case_for(adviser, worker, "{name} 1"), :advised))
  adviser.send(Server.advising.hand_back(new_case_for(adviser, worker, "{name} 2")))
  (_, peer_id) = invited("peer-{name}", :adviser)
  adviser.send(Server.advising.pass_on(new_case_for(adviser, worker, "{name} 4"), peer_id))
  number = new_case_for(adviser, worker, "{name} 3")
  adviser.send(Server.advising.add_opponent(number, Party { name: "Mr {name} Junior" }))
  adviser.send(Server.notes.add(number, "Advised {name}."))
  _ = adviser.send(Server.notes.of_case(number))
  Customer {
    people: [copy worker, copy adviser],
    staff: [copy admin],
    staff_only: ["/_calls/people/*"],
    refused: [
      (worker, all_routes_except(for_intake_workers)),
      (adviser, all_routes_except(for_advisers)),
      (leaver, all_routes_except("")),
    ],
  }
}

fn new_case_for(adviser: TestClient, worker: TestClient, name: Str) -> Int {
  number = worker.send(Server.intake.record(call(Party { name }, Party { name: "Ms {name}" })))
  adviser.send(Server.advising.take_case(Seen.of(adviser.send(Server.cases.file(number)).summary)))
  number
}
