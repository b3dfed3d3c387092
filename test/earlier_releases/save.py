"""Plays a short day on the release in PROGRAM, and keeps its data and its answers in a new folder.

    PROGRAM=tmp/main PORT=8099 URL=http://127.0.0.1:8099 python3 test/earlier_releases/save.py NUMBER-NAME

Run it once, for a release that changes how names are matched or what is saved. test/upgrade.py then
starts every later build on that data. Never edit or remake a folder, since it stands for the real disk.
Give the folder the next number. If you add to the day, list a check for that in upgrade.py's LATER_PARTS.
"""
import json, shutil, sys, tempfile
from pathlib import Path

sys.path.append(str(Path(__file__).parent.parent))
from built_server import COORDINATOR, Browser, against, invite, server

LAN = {"name": "Nguyễn Thị Lan", "birth_year": 1975, "district": "Đống Đa"}
HUNG = {"name": "Trần Văn Hùng", "birth_year": 1968, "district": "Ba Vì"}
TAM = {"name": "Vũ Minh Tâm", "birth_year": 1990, "district": "Gò Vấp"}

# Other ways of describing the day's parties. Whichever this release finds, every later one has to.
TYPED = [{"name": name} for name in [
    "nguyen thi lan", "Nguyễn Lan", "Lan Nguyen", "Nguyễn Thị Ngọc Lan", "Bà Nguyễn Thị Lan", "Dì Nguyễn Lan",
    "TRẦN VĂN HÙNG.", "Trần Văn Hưng", "Tra\u0302\u0300n Va\u0306n Hu\u0300ng", "Anh Trần Văn Hùng",
    "Đỗ Văn Nam", "\u00d0ỗ Văn Nam", "Chị Đỗ Văn Nam", "Ông Ông Đỗ Nam", "Lê Mĩ Hoà", "Cô Hoàng Yến",
    "Trần Văn Hùng \u0323", "\u0189ỗ Văn Nam", "Nguyễn Thị L'an",
    "Nguyễn T. Lan", "Chú Đỗ V. Nam (Tèo)", "Trần Hùng (chồng cũ)",
]] + [HUNG | details for details in [
    {"birth_year": 1969, "district": "Gò Vấp"},
    {"birth_year": 1990, "district": "Huyện Ba Vì, Hà Nội"},
    {"birth_year": 1990, "district": "Ba Vi - Ha Noi"},
    {"birth_year": 1990, "district": "Xã Tản Lĩnh, Ba Vì, Hà Nội"},
    {"birth_year": 1990, "district": ""},
    {"birth_year": 1990, "district": "Không rõ"},
]]


def play_day(coordinator, hoa, mai, son):
    def record(caller, opponent):
        caller, opponent = ({"name": it} if isinstance(it, str) else it for it in (caller, opponent))
        details = {"caller": caller, "question": "Đất này của ai?", "phone": "0912 345 678"} | against(opponent)
        return hoa.call("intake/record", details=details)

    def summary(number):
        return hoa.call("cases/file", number=number)["summary"]

    def review():
        return coordinator.call("matches/to_review")[0]

    mai.call("advising/take_case", seen=summary(record(LAN, HUNG)))
    mai.call("notes/add", number=1, text="Bà ấy có sổ đỏ.")
    mai.call("advising/close", number=1, outcome="advised")
    for caller, opponent in [(HUNG | {"name": "Tran Van Hung"}, TAM), (LAN, "Lê Mỹ Hòa")]:
        record(caller, opponent)
        coordinator.call("matches/confirm", seen=review())
    record("Vũ Tâm", "Công ty Sông Đà")
    coordinator.call("matches/dismiss", seen=review())
    son.call("advising/take_case", seen=summary(4))
    record("Ông Đỗ Văn Nam", "Phạm Thu Hà")
    record("Nam Do", "Bùi Quang Sơn")
    hoa.call("intake/cancel", seen=summary(record("Ngô Đức Dũng", "Đặng Thanh Giang")))

    # The first release didn't know this title, and so saved two namesakes with no match.
    record("Cô Hoàng Thị Yến", "Lý Văn Cường")
    record("Hoàng Thị Yến", "Mai Ngọc Linh")

    # The first four releases read this remark as part of the name. Hùng above is someone else.
    number = record("Phan Thị Ngà", {"name": "Trần Văn Hùng (chồng cũ)", "birth_year": 1950, "district": "Gia Lâm"})
    was = hoa.call("intake/details_of", number=number)
    hoa.call("intake/correct", number=number, change={"was": was, "now": was | {"caller": {"name": "Phan Thị Ngân"}}})

    # The first five releases had exactly one opposing party. This removes the second of three, whose match lapses.
    three = against(*({"name": it} for it in ["Tạ Văn Lộc", "Tạ Thị Xuân", "Tạ Văn Quý"]))
    number = hoa.call("intake/record", details={"caller": {"name": "Tạ Văn Phúc"}, "question": "Ai thừa kế?"} | three)
    hoa.call("intake/record", details={"caller": {"name": "Tạ Thị Xuân"}, "question": "Ai?", "absence": "nobody"} | against())
    was = hoa.call("intake/details_of", number=number)
    coordinator.call("intake/correct", number=number, change={"was": was, "now": was | {"opponents": was["opponents"][::2]}})

    # The first six releases couldn't pass a case on.
    number = record("Lương Thị Diệp", "Kiều Văn Toàn")
    son.call("advising/take_case", seen=summary(number))
    son.call("advising/pass_on", number=number, colleague_id=son.call("roster/colleagues")[0]["id"])


def answers(coordinator):
    cases = range(1, coordinator.call("search/find", query={})["total"] + 1)
    return {
        "verdicts": {review["pair"]["id"]: review["pair"]["verdict"]
                     for number in cases for review in coordinator.call("matches/of_case", number=number)},
        "statuses": [coordinator.call("cases/file", number=number)["summary"]["status"] for number in cases],
        "namesakes": [{"typed": party, "found": [it["name"] for it in coordinator.call("hints/namesakes", party=party)]}
                      for party in TYPED],
    }


kept = Path(__file__).parent / sys.argv[1]
kept.mkdir()
with tempfile.TemporaryDirectory() as folder:
    data, log = Path(folder, "data"), Path(folder, "log")
    with server(data, log=log.open("w"), SMTP="log"):
        coordinator = Browser().sign_in(COORDINATOR)
        staff = [("hoa", "intake"), ("mai", "adviser"), ("son", "adviser")]
        play_day(coordinator, *(invite(coordinator, name, role, log) for name, role in staff))
        (kept / "answers.json").write_text(json.dumps(answers(coordinator), ensure_ascii=False, indent=1) + "\n")

    # The rest is a cache of the page, and space that's held in reserve.
    shutil.copytree(data, kept / "data", ignore=shutil.ignore_patterns("earlier-pages", "state.room"))
