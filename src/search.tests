import test_tabs { becomes_true, css }
import server/scenarios { TestClient }
import ../share/terms { Party }
import ./hotline { Team, binh, call, hung, lan, new_team, tam }
import ./intake { CallDetails }
import ./main { play }

fn with_three_cases() -> Team {
  team = new_team()
  team.take_case(team.mai, team.record(lan, hung))
  _ = team.record(Party { name: "Đặng Văn An" }, Party { name: "Nguyễn Hùng" })
  _ = team.hoa.send(Server.intake.record(CallDetails {
    ..call(binh, tam),
    topic: :work,
    phone: "098-765-4321",
  }))

  team
}

fn found(client: TestClient, query: Query) -> List<Int> {
  client.send(Server.search.find(query)).rows.map(case => case.number)
}

test "cases are found by name, district, phone or number, without accents" with scenarios {
  play(() => {
    hoa = with_three_cases().hoa
    expect found(hoa, Query { search: "hung" }) == [2, 1]
    expect found(hoa, Query { search: "nguyen hung" }) == [2]
    expect found(hoa, Query { search: "an" }) == [2]
    expect found(hoa, Query { search: "lan dong da" }) == [1]
    expect found(hoa, Query { search: "0987 654" }) == [3]
    expect found(hoa, Query { search: "2" }) == [2]
    expect found(hoa, Query { filter: "status:ready,topic:land" }) == [2]
    expect found(hoa, Query { sort: "number", page: 2, page_size: 2 }) == [3]
  })
}

test "fewer than four digits find only the case with that number" with scenarios {
  play(() => {
    team = new_team()
    _ = team.record_alone(lan)  // Her phone number is 0912 345 678.
    for search in ["5678", "1"] { expect found(team.hoa, Query { search }) == [1] }
    for search in ["678", "2"] { expect found(team.hoa, Query { search }).is_empty() }
  })
}

test "punctuation doesn't hide a phone number or a district" with scenarios {
  play(() => {
    team = with_three_cases()
    _ = team.record(Party { name: "Hồ Mỹ Linh", district: "Q.Tân Phú" }, Party { name: "Y Moan" })
    expect found(team.hoa, Query { search: "098-765-4321" }) == [3]
    expect found(team.hoa, Query { search: "tan phu" }) == [4]
  })
}

test "a name or a district is found with or without its apostrophe" with scenarios {
  play(() => {
    team = new_team()
    _ = team.record_alone(Party { name: "H'Hen Niê", district: "Cư M'gar" })
    _ = team.record_alone(Party { name: "HHen Niê", district: "Cư Mgar" })
    for search in ["HHen", "H'Hen", "Cư Mgar", "Cư M'gar"] {
      expect found(team.hoa, Query { search }) == [2, 1]
    }

    expect found(team.hoa, Query { search: "H Hen" }) == [1]
    expect found(team.hoa, Query { search: "HHen Gò Vấp" }).is_empty()
  })
}

// Each list has the ways of writing one thing.
const phones: [Str] = ["0987654321", "0987 654 321", "098-765-4321", "(098) 765.4321"]
const names: [Str] = ["K'Rể Mỹ Lan-Anh", "k re mi lan anh", "Lan Anh, K’Rể Mỹ"]
const districts: [Str] = ["Q.Tân Phú", "q tan phu", "(Q. Tân-Phú)"]

test "a case is found by any way of writing what it was saved with" with scenarios {
  play(() => {
    team = new_team()
    for i, phone in phones {
      party = Party { name: names[i % names.size], district: districts[i % districts.size] }
      _ = team.hoa.send(Server.intake.record(CallDetails { ..call(party, hung), phone }))
    }

    _ = team.record(lan, hung)
    for search in phones + names + districts {
      expect found(team.hoa, Query { search }) == [4, 3, 2, 1]
    }
  })
}

// An apostrophe may be any of the first five, or be left out, or be typed as a space.
const joints: [Str] = ["'", "’", "‘", "`", "\u{2bc}", "", " "]

// Without an apostrophe on either side, nothing says that one word is two.
fn joints_agree(saved: Str, typed: Str) -> Bool { [saved, typed].sorted() != ["", " "] }

test "each word with an apostrophe counts as one word and as two, on file or searched for"
    with scenarios {
  pairs = joints.flat_map(first => joints.map(second => (first, second)))
  play(() => {
    team = new_team()
    for (in_name, in_district) in pairs {
      _ = team.record_alone(Party { name: "Y{in_name}Bhăm Niê", district: "Cư M{in_district}gar" })
    }

    for (in_name, in_district) in pairs {
      query = Query { search: "y{in_name}bham m{in_district}gar", sort: "number", page_size: 50 }
      expected = List.filled_by(pairs.size, i => i + 1).filter(number => {
        joints_agree(pairs[number - 1].0, in_name)
          and joints_agree(pairs[number - 1].1, in_district)
      })

      expect found(team.hoa, query) == expected
    }
  })
}

test "the search for a match to add ignores an apostrophe too" with scenarios, test_tabs {
  play(() => {
    team = new_team()
    _ = team.record_alone(Party { name: "H'Hen Niê" })
    tab = team.coordinator.open_tab("/cases/{team.record_alone(lan)}")
    tab.click("Add a match")
    tab.type(css("[role=combobox]"), "HHen")
    expect tab.texts(css("[role=option]")) == ["H'Hen Niê · Caller · Case 1"]
  })
}

test "an adviser finds only their own cases" with scenarios {
  play(() => {
    team = with_three_cases()
    expect found(team.mai, Query {}) == [1]
    expect team.son.send(Server.search.find(Query { search: "hung" })).total == 0
  })
}

test "the table shows the newest case first, and narrows as you type" with scenarios, test_tabs {
  play(() => {
    tab = with_three_cases().hoa.open_tab("/cases")
    expect tab.texts(css(".row-link")) == ["3", "2", "1"]
    tab.type(css("input[type=search]"), "tran van")
    expect becomes_true(5s, () => tab.texts(css(".row-link")) == ["1"])
    expect tab.texts(css(".two-lines > *")) == [
      "Nguyễn Thị Lan",
      "Born 1975 · Đống Đa",
      "Trần Văn Hùng",
      "Born 1968 · Ba Vì",
      "Being advised",
      "mai",
    ]
  })
}
