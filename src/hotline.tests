// The team, the callers and the steps that the scenes share.
import server/scenarios { TestClient }
import ../share/terms { Party }
import ./account { signed_in }
import ./cases { Summary }
import ./intake { CallDetails }
import ./people { colleague }

// Hoa is an intake worker, and Mai and Son are advisers.
pub data Team { coordinator: TestClient, hoa: TestClient, mai: TestClient, son: TestClient }

pub fn new_team() -> Team {
  Team {
    coordinator: signed_in("admin"),
    hoa: colleague("hoa", :intake),
    mai: colleague("mai", :adviser),
    son: colleague("son", :adviser),
  }
}

pub const lan = Party { name: "Nguyễn Thị Lan", birth_year: 1975, district: "Đống Đa" }
pub const hung = Party { name: "Trần Văn Hùng", birth_year: 1968, district: "Ba Vì" }

pub fn call(caller: Party, opponent: Party, question: Str = "Whose land is it?") -> CallDetails {
  CallDetails { caller, opponent, topic: :land, question, phone: "0912 345 678" }
}

pub fn Team.record(self, caller: Party, opponent: Party) -> Int {
  @hoa.send(Server.intake.record(call(caller, opponent)))
}

pub fn Team.summary(self, number: Int) -> Summary {
  @coordinator.send(Server.cases.file(number)).summary
}
