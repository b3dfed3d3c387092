import random
import test_tabs { css }
import server/scenarios
import ./hotline { Team, available, binh, hung, lan, new_team, stranger, tam }
import ./main { play }

test "a new party is shown beside each namesake, the likeliest first" with scenarios, test_tabs {
  play(() => {
    team = new_team()
    tab = team.coordinator.open_tab("/matches")
    _ = team.record(lan, hung)
    _ = team.record(
      Party { ..hung, birth_year: 1990, district: "Gò Vấp" },
      Party { name: "Vũ Tâm" },
    )
    tab.reload()
    expect tab.is_visible("Every match has been reviewed.")

    unsure = Party { name: "tran van hung", birth_year: 1969 }
    _ = team.record(unsure, Party { name: "Lê Bình" })
    tab.reload()
    expect tab.texts(css(".match-group .eyebrow a")) == ["Case 3", "Case 1", "Case 3", "Case 2"]
    expect tab.texts(css(".verdict")) == ["Possible match", "Weak match"]
    expect tab.texts(css(".clues .badge")) == [
      "Same name, accents missing", "Born a year apart", "District unknown",
      "Same name, accents missing", "Different birth year", "District unknown",
    ]
    expect tab.texts(css("nav .badge")) == ["2"]
  })
}

test "a match's clues and buttons are in neither party's half" with scenarios, test_tabs {
  play(() => {
    team = new_team()
    _ = (team.record(lan, hung), team.record(hung, tam))
    tab = team.coordinator.open_tab(each("/matches", "/cases/1"))
    expect tab.count(css(".match > .party")) == 2
    expect tab.count(css(".match > .party .badge, .match > .party button")) == 0
    expect tab.texts(css(".match > .comparison button")) == ["Same person", "Different people"]
    expect tab.count(css(".match > .comparison .badge")) == 3
  })
}

test "a caller isn't matched with their own opponent" with scenarios {
  play(() => {
    team = new_team()
    number = team.record(hung, hung)
    expect team.hoa.send(Server.matches.of_case(number)).is_empty()
  })
}

test "a coordinator decides each match, and the case shows the verdicts" with scenarios, test_tabs {
  play(() => {
    team = new_team()
    _ = (team.record(lan, hung), team.record(hung, lan))
    tab = team.coordinator.open_tab("/matches")
    expect tab.count(css(".badge", text: "Their opponents look alike too")) == 2
    tab.click(css(".party.caller:first-child ~ .comparison button", text: "Same person"))
    tab.click("Different people")
    expect tab.is_visible("Every match has been reviewed.")

    desk = team.hoa.open_tab("/cases/2")
    expect desk.texts(css(".verdict"))
      == ["Confirmed as one person", "Judged to be different people"]
  })
}

test "someone who is already in two cases is reviewed once" with scenarios {
  play(() => {
    team = new_team()
    _ = (team.record(lan, hung), team.record_confirmed(hung, tam), team.record(binh, hung))
    [review] = team.to_review() else panic("there should be one match")
    expect review.pair.candidate.case_number == 2 and review.candidate_cases == [1]
  })
}

test "if the first is the second and the second is the third, the first is the third"
    with scenarios {
  play(() => {
    team = new_team()
    _ = (team.record(lan, hung), team.record(hung, tam), team.record(binh, hung))
    expect team.to_review().size == 3
    for _ in 0..2 { team.confirm(team.to_review()[0]) }
    expect team.to_review().is_empty()
    expect team.hoa.send(Server.matches.of_case(1)).map(it => it.pair.verdict) == [:same, :same]
  })
}

test "a father and son with one name can't be joined through a third case" with scenarios {
  play(() => {
    team = new_team()
    _ = (team.record(hung, Party { ..hung, birth_year: 1995 }), team.record(lan, hung))
    team.confirm(team.to_review()[0])
    expect team.confirm(team.to_review()[0]) fails e
      and e.message == "They can't be one person, since they oppose each other in case 1."
    team.dismiss(team.to_review()[0])
  })
}

test "a match is decided once, and only by a coordinator" with scenarios {
  play(() => {
    team = new_team()
    _ = (team.record(lan, hung), team.record(hung, tam))
    review = copy team.to_review()[0]
    for other in [copy team.hoa, copy team.mai] {
      expect other.send(Server.matches.confirm(Seen.of(review))) fails e and e.kind is :forbidden
      expect other.send(Server.matches.dismiss(Seen.of(review))) fails e and e.kind is :forbidden
    }

    team.confirm(review)
    expect team.dismiss(review) fails e and e.message == "That match has already been decided."
  })
}

test "a dismissal doesn't settle a match with a case that the coordinator wasn't shown"
    with scenarios {
  play(() => {
    team = new_team()
    team.take_case(team.mai, team.record(lan, hung))
    _ = (team.record(Party { ..hung, birth_year: 1990 }, binh), team.record(hung, tam))
    [earlier_two, _strong, weak] = team.to_review() else panic("each Hùng is like the others")
    team.confirm(earlier_two)
    expect team.dismiss(weak) fails e and e.code == "changed_elsewhere"
    expect team.to_review().size == 2 and available(team.mai).is_empty()
  })
}

fn all_pairs(team: Team, case_count: Int) -> List<Pair> {
  List
    .filled_by(case_count, index => team.coordinator.send(Server.matches.of_case(index + 1)))
    .flat_map(reviews => reviews.map(review => review.pair))
}

fn cases_in(pair: Pair) -> List<Int> { [pair.subject.case_number, pair.candidate.case_number] }

test "however old the screen is, a verdict decides only about the cases that it showed"
    with scenarios {
  (seed, case_count) = (each(0..8), 5)
  play(() => {
    team = new_team()
    for number in 0..case_count { _ = team.record(hung, stranger(number)) }
    var screen = team.to_review(), rng = random.new(seed)
    rng.shuffle(edit screen)
    for review in screen {
      before = all_pairs(team, case_count)
      {
        if rng.below(2) == 0 { team.confirm(review) } else { team.dismiss(review) }
      } catch e {
        expect e.code == "changed_elsewhere" or e.message == "That match has already been decided."
      }

      shown = cases_in(review.pair) + review.subject_cases + review.candidate_cases
      for pair in all_pairs(team, case_count) {
        if not before.has(pair) { expect cases_in(pair).all(number => shown.has(number)) }
      }
    }
  })
}

test "a coordinator can match someone who is on file under a nickname" with scenarios, test_tabs {
  play(() => {
    team = new_team()
    team.take_case(team.mai, team.record(lan, Party { name: "Sáu Lò Gạch" }))
    tab = team.coordinator.open_tab("/cases/{team.record(hung, tam)}")
    tab.click("Add a match")
    tab.type(css("[role=combobox]"), "sau")
    tab.click(css("[role=option]", text: "Sáu Lò Gạch · Opposing party · Case 1"))
    tab.click("Add for review")
    expect tab.is_visible("Different name") and available(team.son).is_empty()
    tab.click("Same person")
    expect available(team.mai).is_empty() and available(team.son) == [2]

    again = Server.matches.add(2, 0, 1, 1)
    expect team.coordinator.send(again) fails e and e.message.contains("already have a match")
    expect team.hoa.send(again) fails e and e.kind is :forbidden
    expect team.coordinator.send(Server.matches.add(2, 0, 2, 1)) fails e and e.kind is :invalid
  })
}
