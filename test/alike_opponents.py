#!/usr/bin/env python3
"""Names a bank beside its branch, which looks like it, in hundreds of cases, and takes a verdict back.

The server refuses a request that computes for ten seconds, so work that's quadratic fails here.
"""
import tempfile
from built_server import COORDINATOR, Browser, against, server

CALLS = 420
NAME = "Ngân hàng Nông nghiệp và Phát triển Nông thôn Việt Nam"

browser = Browser()
call = browser.call

with tempfile.TemporaryDirectory() as folder, server(f"{folder}/data"):
    browser.sign_in(COORDINATOR)
    both = against({"name": NAME}, {"name": f"{NAME} (chi nhánh)"})
    for number in range(CALLS):
        call("intake/record", details={"caller": {"name": f"Khách {number}"}, "question": "Ai trả nợ?"} | both)
        while reviews := call("matches/to_review"):
            pair = reviews[0]["pair"]
            is_same = pair["subject"]["place"] == pair["candidate"]["place"]
            call("matches/confirm" if is_same else "matches/dismiss", seen=reviews[0])

    pairs = [review["pair"] for review in call("matches/of_case", number=CALLS)]
    call("matches/reopen", seen=next(pair for pair in pairs if pair["verdict"] == "same"))
    assert call("matches/count_to_review") == 1

for route, seconds in browser.slowest.items():
    print(f"{route}: at most {seconds * 1000:.0f} ms")
