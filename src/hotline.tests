// The team, the callers and the steps that the scenes share.
import calls { Edit, Seen }
import server/scenarios { TestClient }
import ../share/terms { Absence, Opponent, Party, unsaved_place }
import ./account { signed_in }
import ./advising
import ./cases { Summary }
import ./intake { CallDetails }
import ./matches { Pair, Review }
import ./people { colleague, id_of }

// Hoa is an intake worker, and Mai and Son are advisers.
pub data Team { coordinator: TestClient, hoa: TestClient, mai: TestClient, son: TestClient }

pub fn new_team() -> Team {
  Team {
    coordinator: signed_in("admin"),
    hoa: colleague("hoa", :intake),
    mai: colleague("mai", :adviser),
    son: colleague("son", :adviser),
  }
}

pub fn Team.id_of(self, login: Str) -> Text { id_of(@coordinator, login) }

pub const lan = Party { name: "Nguyễn Thị Lan", birth_year: 1975, district: "Đống Đa" }
pub const hung = Party { name: "Trần Văn Hùng", birth_year: 1968, district: "Ba Vì" }
pub const tam = Party { name: "Vũ Minh Tâm", birth_year: 1990, district: "Gò Vấp" }
pub const binh = Party { name: "Lê Thanh Bình", birth_year: 1983, district: "Hà Đông" }
pub const ha = Party { name: "Phạm Thu Hà", birth_year: 1972, district: "Ba Vì" }
pub const duc_son = Party { name: "Bùi Đức Sơn", birth_year: 1980, district: "Gò Vấp" }

// Someone who resembles nobody else.
pub fn stranger(number: Int) -> Party { Party { name: "Khách {number}" } }

pub fn call(caller: Party, opponent: Party, question: Str = "Whose land is it?") -> CallDetails {
  CallDetails { ..call_against(caller, [opponent]), question }
}

pub fn call_against(caller: Party, parties: [Party], absence: Absence? = none) -> CallDetails {
  opponents = List.filled_by(parties.size, i => Opponent { place: i + 1, party: parties[i] })
  CallDetails {
    caller,
    opponents,
    absence,
    topic: :land,
    question: "Whose land is it?",
    phone: "0912 345 678",
  }
}

pub fn Team.record_against(self, caller: Party, opponents: [Party]) -> Int {
  @hoa.send(Server.intake.record(call_against(caller, opponents)))
}

pub fn Team.record_alone(self, caller: Party, absence: Absence = :nobody) -> Int {
  @hoa.send(Server.intake.record(call_against(caller, [], absence: absence)))
}

pub fn Team.record(self, caller: Party, opponent: Party) -> Int {
  @hoa.send(Server.intake.record(call(caller, opponent)))
}

pub fn Team.summary(self, number: Int) -> Summary {
  @coordinator.send(Server.cases.file(number)).summary
}

pub fn Team.to_review(self) -> List<Review> { @coordinator.send(Server.matches.to_review()) }

pub fn Team.confirm(self, review: Review) {
  _ = @coordinator.send(Server.matches.confirm(Seen.of(review)))
}

pub fn Team.dismiss(self, review: Review) {
  @coordinator.send(Server.matches.dismiss(Seen.of(review)))
}

pub fn Team.review_again(self, pair: Pair) {
  @coordinator.send(Server.matches.reopen(Seen.of(pair)))
}

// Records a call, and confirms every match that it brings up.
pub fn Team.record_confirmed(self, caller: Party, opponent: Party) -> Int {
  number = @record(caller, opponent)
  while @to_review().first() is some(review) { @confirm(review) }
  number
}

// The adviser sends the call whether or not their page would offer it.
pub fn Team.take_case(self, adviser: TestClient, number: Int) {
  adviser.send(Server.advising.take_case(Seen.of(@summary(number))))
}

pub fn Team.pass(self, holder: TestClient, number: Int, to_login: Str) {
  holder.send(Server.advising.pass_on(number, @id_of(to_login)))
}

// Saves a correction, as from a form that has just been opened.
pub fn correct(client: TestClient, number: Int, change: fn(edit CallDetails)) {
  was = client.send(Server.intake.details_of(number))
  var now = copy was
  change(edit now)
  _ = client.send(Server.intake.correct(number, Edit.of(was, now)))
}

pub fn new_row(party: Party) -> Opponent { Opponent { place: unsaved_place, party } }

pub fn Team.opponents(self, number: Int) -> List<Party> {
  @summary(number).opponents.map(it => it.party)
}

pub fn available(adviser: TestClient) -> List<Int> {
  adviser.send(Server.advising.workload()).available.map(case => case.number)
}

pub fn open_cases(adviser: TestClient) -> List<Int> {
  adviser.send(Server.advising.workload()).open.map(case => case.number)
}
