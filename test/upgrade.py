#!/usr/bin/env python3
"""Starts the built server on data that earlier releases saved, and carries on with their work.

earlier_releases/ has a day from each release, in a folder that starts with its number, and save.py there plays that
day. earlier_scenes/ has data that was saved to show one thing. Never edit either, since they stand for the real disk.
A start also tests the old rows against today's invariants.
"""
import json, re, shutil, tempfile, time
from contextlib import contextmanager
from pathlib import Path
from built_server import COORDINATOR, PASSWORD, Browser, against, server

HERE = Path(__file__).parent


@contextmanager
def copy_of_data(saved):
    with tempfile.TemporaryDirectory() as folder:
        yield shutil.copytree(saved / "data", Path(folder, "data"))


def sign_in(*advisers):
    """Returns the coordinator's browser, and then each of these advisers'."""
    return [Browser().sign_in(it) for it in [COORDINATOR] + [f"{name}@example.com" for name in advisers]]


def verdicts(coordinator, case_count):
    return {review["pair"]["id"]: review["pair"]["verdict"] for number in range(1, case_count + 1)
            for review in coordinator.call("matches/of_case", number=number)}


def summary(coordinator, number):
    return coordinator.call("cases/file", number=number)["summary"]


def opponents(case):
    return [it["party"]["name"] for it in case["opponents"]]


# Each release's day

def check_old_answers(coordinator, old):
    assert verdicts(coordinator, len(old["statuses"])) == old["verdicts"]
    for number, status in enumerate(old["statuses"], 1):
        assert summary(coordinator, number)["status"] == status, number
    for namesakes in old["namesakes"]:
        found = {party["name"] for party in coordinator.call("hints/namesakes", party=namesakes["typed"])}
        assert found >= set(namesakes["found"]), namesakes


def check_advisers(mai, son):
    def desk(adviser, part):
        return [case["number"] for case in adviser.call("advising/workload")[part]]

    # Mai advised Lan against Hùng. Case 2 is from Hùng, and case 3 from Lan.
    assert 2 not in desk(mai, "available") and 2 in desk(son, "available")
    assert 3 in desk(mai, "available") and 3 not in desk(son, "available")
    assert desk(son, "open") == [4]
    assert [note["text"] for note in mai.call("notes/of_case", number=1)] == ["Bà ấy có sổ đỏ."]
    assert son.call("cases/file", number=4)["question"] == "Đất này của ai?"


def carry_on(coordinator, son):
    """Cases 8 and 9 are from one woman, whose title hid that from the first release."""
    for review in coordinator.call("matches/of_case", number=9):
        coordinator.call("matches/dismiss", seen=review)
    son.call("advising/take_case", seen=summary(coordinator, 8))
    details = {"caller": {"name": "Hồ Kim Oanh"}, "question": "Ai trả nợ?"} | against({"name": "Hoàng Thị Yến"})
    number = coordinator.call("intake/record", details=details)
    reviews = coordinator.call("matches/of_case", number=number)
    assert [review["pair"]["candidate"]["case_number"] for review in reviews] == [9, 8]
    for position in range(2):
        coordinator.call("matches/confirm", seen=coordinator.call("matches/of_case", number=number)[position])
    standings = {it["adviser"]["name"]: it["standing"] for it in coordinator.call("roster/for_case", number=number)}
    assert standings["mai"] == "clear" and "heard_opponent" in standings["son"], standings


def check_old_remark(coordinator):
    """Case 10 is against "Trần Văn Hùng (chồng cũ)", and its caller was corrected."""
    hung = {"name": "Trần Văn Hùng", "birth_year": 1950, "district": "Gia Lâm"}
    number = coordinator.call("intake/record", details={"caller": hung, "question": "Ai?"} | against({"name": "Khách"}))
    reviews = coordinator.call("matches/of_case", number=number)
    assert [review["pair"]["candidate"]["case_number"] for review in reviews] == [10], reviews
    assert [line["what"] for line in coordinator.call("history/of_case", number=10)] == ["recorded", "corrected"]


def check_old_removal(coordinator):
    assert opponents(summary(coordinator, 11)) == ["Tạ Văn Lộc", "Tạ Văn Quý"]
    assert summary(coordinator, 12)["absence"] == "nobody"
    [review] = coordinator.call("matches/of_case", number=12)
    assert (review["pair"]["verdict"], review["pair"]["candidate"]["party"]["name"]) == ("lapsed", "Tạ Thị Xuân")


def check_old_pass(coordinator):
    case = summary(coordinator, 13)
    assert (case["adviser"], case["passed_by"]) == ("mai", "son")
    line = coordinator.call("history/of_case", number=13)[-1]
    assert (line["who"], line["colleague"]) == ("son", "mai")


# The day has grown. Each of these checks goes with the first release whose day has its cases.
LATER_PARTS = [(4, check_old_remark), (6, check_old_removal), (7, check_old_pass)]


def pass_old_case(coordinator, mai, son):
    """Son took case 4 under the earlier release."""
    assert summary(coordinator, 4).get("passed_by") is None
    son.call("advising/pass_on", number=4, colleague_id=son.call("roster/colleagues")[0]["id"])
    assert mai.call("cases/file", number=4)["summary"]["passed_by"] == "son"


def change_address(browser, email, log):
    browser.call("address/send_code", email=email, password=PASSWORD)
    for _ in range(200):
        if codes := re.findall(r"(?<![\w-])\w{4}-\w{4}-\w{4}(?![\w-])", log.read_text()):
            return browser.call("address/change", email=email, password=PASSWORD, code=codes[-1])
        time.sleep(0.1)
    raise SystemExit("No code was mailed.")


def number_of(release):
    return int(release.name.split("-")[0])


def upgrade_day(release):
    with copy_of_data(release) as data:
        log = data.with_name("log")
        with server(data, log=log.open("w"), SMTP="log"):
            coordinator, mai, son = sign_in("mai", "son")
            check_old_answers(coordinator, json.loads((release / "answers.json").read_text()))
            check_advisers(mai, son)
            carry_on(coordinator, son)
            for first_release, check in LATER_PARTS:
                if number_of(release) >= first_release:
                    check(coordinator)
            pass_old_case(coordinator, mai, son)
            change_address(coordinator, "thu.ha@example.com", log)
        with server(data):
            team = Browser().sign_in("thu.ha@example.com").call("people/list")
            assert [it["email"] for it in team if it["role"] == "coordinator"] == ["thu.ha@example.com"]
    print(f"{release.name}: upgraded")


# The scenes

def check_two_in_one_field(coordinator, mai):
    """The fifth release saved these. Hà called against a stranger, and Lan against two people in one field.

    Mai took both, closed Hà's and wrote a note on Lan's. A third call is against "Không rõ".
    """
    cases = [summary(coordinator, number) for number in [1, 2, 3]]
    assert [it["caller"]["name"] for it in cases] == ["Phạm Thu Hà", "Nguyễn Thị Lan", "Khách 2"]
    assert [opponents(it) for it in cases] == [["Khách 1"], ["Trần Văn Hùng và Phạm Thu Hà"], ["Không rõ"]]
    assert [(it["status"], it.get("adviser")) for it in cases] == [("closed", "mai"), ("open", "mai"), ("ready", None)]
    assert [note["text"] for note in mai.call("notes/of_case", number=2)] == ["Bà ấy có sổ đỏ."]

    hung = {"name": "Trần Văn Hùng", "birth_year": 1970, "district": "Ba Vì"}
    was = coordinator.call("intake/details_of", number=2)
    coordinator.call("intake/correct", number=2, change={"was": was, "now": was | against(hung, cases[0]["caller"])})
    assert opponents(summary(coordinator, 2)) == ["Trần Văn Hùng", "Phạm Thu Hà"]
    [review] = coordinator.call("matches/to_review")
    assert coordinator.call("matches/confirm", seen=review) == [2]
    workload = mai.call("advising/workload")
    assert workload["open"] == [] and workload["withdrawn"] == [2]


def check_followed_verdicts(coordinator, mai, tu):
    """The seventh release saved these, and didn't record which verdicts were given.

    Cases 1 and 2 are from two men called Hùng, and case 3 is against the first. Mai took case 1. The coordinator
    confirmed 2–1 and dismissed 3–2, which settled 3–1. Cases 4 to 7 are from one Nam. They confirmed 5–4, then 6–5,
    which settled 6–4, and then 7–6.
    """
    def pair_of(review):
        return tuple(review["pair"][it]["case_number"] for it in ["subject", "candidate"])

    def press(button, *pair):
        [review] = [it for it in coordinator.call("matches/of_case", number=pair[0]) if pair_of(it) == pair]
        coordinator.call(f"matches/{button}", seen=review["pair"] if button == "reopen" else review)

    def unreviewed():
        return {pair_of(review) for review in coordinator.call("matches/to_review")}

    def takers():
        return [it for it in [mai, tu] if 3 in [case["number"] for case in it.call("advising/workload")["available"]]]

    assert unreviewed() == set() and takers() == [mai, tu]
    press("reopen", 2, 1)
    press("dismiss", 2, 1)
    assert unreviewed() == {(3, 1), (3, 2)} and takers() == []
    press("dismiss", 3, 2)
    assert takers() == []
    press("confirm", 3, 1)
    assert takers() == [tu]

    press("reopen", 7, 6)
    assert unreviewed() == {(7, 6)}
    press("confirm", 7, 6)
    press("reopen", 5, 4)
    assert unreviewed() == {(5, 4), (6, 5), (6, 4)}


def upgrade_scene(name, check, advisers):
    with copy_of_data(HERE / "earlier_scenes" / name) as data, server(data):
        check(*sign_in(*advisers))
    print(f"{name}: upgraded")


def main():
    releases = sorted(HERE.glob("earlier_releases/[0-9]*"), key=number_of)
    assert releases
    for release in releases:
        upgrade_day(release)
    upgrade_scene("two-in-one-field", check_two_in_one_field, ["mai"])
    upgrade_scene("followed-verdicts", check_followed_verdicts, ["mai", "tu"])


if __name__ == "__main__":
    main()
