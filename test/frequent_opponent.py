#!/usr/bin/env python3
"""Puts one bank in hundreds of cases on the built server, changes who is who, and passes a case on.

The server refuses a request that computes for ten seconds, so work that's quadratic fails here.
"""
import math, tempfile
from pathlib import Path
from built_server import COORDINATOR, Browser, against, invite, server

CALLS = 840
NAME = "Ngân hàng Nông nghiệp và Phát triển Nông thôn Việt Nam"
DISTRICTS = ["Ba Vì", "Đống Đa", "Gia Lâm", "Hà Đông", "Long Biên", ""]

browser = Browser()
call = browser.call


def confirm_all():
    while reviews := call("matches/to_review"):
        call("matches/confirm", seen=reviews[0])


def check_is_one_bank():
    review = call("matches/of_case", number=1)[0]
    assert len(review["subject_cases"]) == CALLS - 2 and call("matches/count_to_review") == 0


def pass_back_and_forth(log):
    """Every pass looks through all of the bank's cases for a conflict or an unreviewed match."""
    mai, son = (invite(browser, name, "adviser", log) for name in ["mai", "son"])
    mai.slowest = son.slowest = browser.slowest
    mai.call("advising/take_case", seen=call("cases/file", number=3)["summary"])
    for holder in [mai, son] * 50:
        holder.call("advising/pass_on", number=3, colleague_id=holder.call("roster/colleagues")[0]["id"])
    assert [case["passed_by"] for case in mai.call("advising/workload")["open"]] == ["son"]
    assert len([line for line in call("history/of_case", number=3) if line["colleague"]]) == 100


with tempfile.TemporaryDirectory() as folder, server(f"{folder}/data", log=Path(folder, "log").open("w"), SMTP="log"):
    browser.sign_in(COORDINATOR)
    for number in range(CALLS):
        bank = {"name": NAME, "district": DISTRICTS[number % len(DISTRICTS)]}
        call("intake/record", details={"caller": {"name": f"Khách {number}"}, "question": "Ai trả nợ?"} | against(bank))
        confirm_all()

    call("matches/reopen", seen=call("matches/of_case", number=CALLS)[0]["pair"])
    call("matches/dismiss", seen=call("matches/to_review")[0])
    call("matches/reopen", seen=call("matches/of_case", number=CALLS)[0]["pair"])
    assert call("matches/count_to_review") == 1
    assert len(call("hints/namesakes", party={"name": NAME})) == 2
    confirm_all()
    check_is_one_bank()

    # Each of this case's matches leads to another part of the bank, and every two parts are compared.
    middle = CALLS // 2
    part_count = len(call("matches/of_case", number=middle)) + 1
    was = call("intake/details_of", number=middle)
    call("intake/correct", number=middle, change={"was": was, "now": was | against({"name": f"{NAME}."})})
    assert call("matches/count_to_review") == math.comb(part_count, 2) > 1
    confirm_all()
    check_is_one_bank()

    call("matches/add", number=1, place=0, other_number=2, other_place=1)
    assert len(call("roster/for_case", number=1)) == 0
    assert {case["status"] for case in call("overview/today")["waiting"]} == {"in_review"}
    assert call("search/find", query={"filter": "status:in_review"})["total"] == CALLS

    call("matches/dismiss", seen=call("matches/to_review")[0])
    pass_back_and_forth(Path(folder, "log"))

for route, seconds in browser.slowest.items():
    print(f"{route}: at most {seconds * 1000:.0f} ms")
