#!/usr/bin/env python3
"""Records a year of calls with common names on the built server, restarts it, and reads them back."""
import itertools, random, tempfile
from built_server import COORDINATOR, Browser, against, server

CALLS = 3000
NAMES = [" ".join(words) for words in itertools.product(
    "Nguyễn Trần Lê Phạm Hoàng Vũ Đặng Bùi Đỗ Ngô".split(),
    "Văn Thị Minh Ngọc Thanh Đức Quang Thu".split(),
    "An Bình Cường Dũng Giang Hà Hùng Lan Linh Mai Nam Phương Sơn Tâm Thảo Tuấn Yến".split(),
)]
TITLES = ["", "", "", "Ông ", "Bà ", "Cô "]
DISTRICTS = ["Ba Vì", "Đống Đa", "Gia Lâm", "Gò Vấp", "Hà Đông", "Long Biên", ""]

browser = Browser()
call = browser.call


def someone():
    return {"name": random.choice(TITLES) + random.choice(NAMES),
            "birth_year": random.randrange(1950, 2005), "district": random.choice(DISTRICTS)}


def record(caller, opponent, question):
    return call("intake/record", details={"caller": caller, "question": question} | against(opponent))


random.seed(1)
# This character grows fivefold when it's decomposed, so these are the longest keys for an index.
longest = {"name": "㌀" * 100, "district": "㌀" * 80}
longest_untitled = longest | {"name": "㌀" * 95 + " ㌀"}
longest_titled = longest | {"name": "Cô " + longest_untitled["name"]}
with tempfile.TemporaryDirectory() as folder:
    with server(f"{folder}/data"):
        browser.sign_in(COORDINATOR)
        for _ in range(CALLS):
            record(someone(), someone(), "Đất này của ai?")
        record(longest, someone(), "ệ" * 1000)
        record(longest_titled, someone(), "ệ" * 1000)
    with server(f"{folder}/data"):
        browser.sign_in(COORDINATOR)
        last = record(longest, longest, "ệ" * 1000)
        assert last == CALLS + 3
        assert len(call("matches/of_case", number=last)) == 2
        assert len(call("matches/to_review")) == 100
        assert len(call("overview/today")["waiting"]) == last
        assert call("search/find", query={"search": "nguyen"})["total"] > CALLS / 10
        # Each of these nearly fills a request, and mustn't be gone through once for every case.
        for search in ["n " * 900_000, "n." * 900_000, "n'" * 900_000, "1" * 1_800_000, "\ufdfa" * 300_000]:
            call("search/find", query={"search": search})
        assert browser.slowest["search/find"] < 2, browser.slowest["search/find"]
        assert call("hints/districts", typed="g") == ["Gia Lâm", "Gò Vấp"]
        assert len(call("hints/namesakes", party=longest_untitled)) == 1
        assert len(call("hints/namesakes", party=longest_titled)) == 1

        # The largest cases, whose nine parties are each like all nine of the other's.
        largest = {"caller": longest_titled, "question": "ệ" * 1000} | against(*[longest_titled] * 8)
        _, last = (call("intake/record", details=largest) for _ in range(2))
        assert len(call("matches/of_case", number=last)) == 9 * 10
        was = call("intake/details_of", number=last)
        replaced = [{"place": 0, "party": longest_untitled}] * 8
        call("intake/correct", number=last, change={"was": was, "now": was | {"opponents": replaced}})
        verdicts = [review["pair"]["verdict"] for review in call("matches/of_case", number=last)]
        assert (verdicts.count("lapsed"), verdicts.count("unreviewed")) == (8 * 10, 9 * 10)

for route, seconds in browser.slowest.items():
    print(f"{route}: at most {seconds * 1000:.0f} ms")
