// Ordinary ways of typing a party, followed from the call to the adviser's desk.
import calls { Edit }
import test_tabs { css }
import server/scenarios
import ./hints
import ./hotline { available, call, new_team, stranger }
import ./intake
import ./main { play }

const hung = Party { name: "Trần Văn Hùng", birth_year: 1970, district: "Ba Vì" }

fn named(name: Str) -> Party { Party { ..hung, name } }

fn born_earlier(district: Str) -> Party { Party { ..hung, birth_year: 1965, district } }

test "a remark in brackets, an initial or an unknown district holds both cases for one review"
    with scenarios {
  play(() => {
    (one, other) = each(
      (named("Trần Văn Hùng (chồng cũ)"), hung),
      (named("Trần V. Hùng"), hung),
      (named("Chú Trần V. Hùng (Tèo)"), hung),
      (named("Trần V. Hùng"), named("Trần Minh Hùng")),
      (named("Trần Văn Hùng (chồng cũ)"), named("Trần Văn Hùng (chồng cũ)")),
      (born_earlier("Không rõ"), hung),
      (born_earlier("khong biet."), hung),
    )
    (first, second) = if each(true, false) { (one, other) } else { (other, one) }
    team = new_team()
    _ = team.record(stranger(1), first)
    expect team.hoa.send(Server.hints.namesakes(second)) == [first]
    _ = team.record(second, stranger(2))
    expect team.to_review().size == 1 and available(team.mai).is_empty()
    for number in [1, 2] {
      expect team.take_case(team.mai, number) fails e and e.message.contains("on hold")
    }
  })
}

test "a remark, another middle name, a passport's order or another district finds nobody"
    with scenarios {
  play(() => {
    (first, second) = each(
      (named("Trần Văn Hùng (chồng cũ)"), named("Lê Văn Nam (chồng cũ)")),
      (named("(chồng cũ)"), named("(hàng xóm)")),
      (hung, named("Trần Minh Hùng")),
      (hung, named("Van Hung Tran")),
      (hung, born_earlier("Gò Vấp")),
    )
    team = new_team()
    _ = (team.record(stranger(1), first), team.record(second, stranger(2)))
    expect team.to_review().is_empty() and available(team.mai) == [1, 2]
  })
}

test "a corrected party is read in the same ways, and shown as typed" with scenarios, test_tabs {
  play(() => {
    team = new_team()
    was = call(stranger(2), stranger(3))
    _ = (team.record(hung, stranger(1)), team.hoa.send(Server.intake.record(was)))
    opponent = Party { ..born_earlier("Không rõ"), name: "Chú Trần V. Hùng (Tèo)" }
    _ = team.hoa.send(Server.intake.correct(2, Edit.of(was, call(stranger(2), opponent))))
    tab = team.coordinator.open_tab("/matches")
    expect tab.texts(css(".party-name")) == ["Chú Trần V. Hùng (Tèo)", "Trần Văn Hùng"]
    expect tab.is_visible("Born 1965 · Không rõ")
    expect tab.texts(css(".clues .badge"))
      == ["Name shortened or reordered", "Different birth year", "District unknown"]
  })
}
