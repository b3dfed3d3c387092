#!/usr/bin/env python3
"""Puts one bank in hundreds of cases on the built server, and then changes who is who.

The server refuses a request that computes for ten seconds, so work that's quadratic fails here.
"""
import tempfile
from built_server import COORDINATOR, Browser, server

CALLS = 800
NAME = "Ngân hàng Nông nghiệp và Phát triển Nông thôn Việt Nam"
DISTRICTS = ["Ba Vì", "Đống Đa", "Gia Lâm", "Hà Đông", "Long Biên", ""]

browser = Browser()
call = browser.call


def confirm_all():
    while reviews := call("matches/to_review"):
        call("matches/confirm", seen=reviews[0])


def check_is_one_bank():
    review = call("matches/of_case", number=1)[0]
    assert len(review["subject_cases"]) == CALLS - 2 and call("matches/count_to_review") == 0


with tempfile.TemporaryDirectory() as folder, server(f"{folder}/data"):
    browser.sign_in(COORDINATOR)
    for number in range(CALLS):
        bank = {"name": NAME, "district": DISTRICTS[number % len(DISTRICTS)]}
        call("intake/record", details={"caller": {"name": f"Khách {number}"}, "opponent": bank, "question": "Ai trả nợ?"})
        confirm_all()

    call("matches/reopen", seen=call("matches/of_case", number=CALLS)[0]["pair"])
    assert call("matches/count_to_review") == 1
    confirm_all()
    check_is_one_bank()

for route, seconds in browser.slowest.items():
    print(f"{route}: at most {seconds * 1000:.0f} ms")
