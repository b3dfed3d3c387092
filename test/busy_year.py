#!/usr/bin/env python3
"""Records a year of calls with common names on the built server, restarts it, and reads them back."""
import http.cookiejar, itertools, json, os, random, subprocess, tempfile, time
import urllib.error, urllib.request
from contextlib import contextmanager

CALLS = 3000
NAMES = [" ".join(words) for words in itertools.product(
    "Nguyễn Trần Lê Phạm Hoàng Vũ Đặng Bùi Đỗ Ngô".split(),
    "Văn Thị Minh Ngọc Thanh Đức Quang Thu".split(),
    "An Bình Cường Dũng Giang Hà Hùng Lan Linh Mai Nam Phương Sơn Tâm Thảo Tuấn Yến".split(),
)]
TITLES = ["", "", "", "Ông ", "Bà ", "Cô "]
DISTRICTS = ["Ba Vì", "Đống Đa", "Gia Lâm", "Gò Vấp", "Hà Đông", "Long Biên", ""]

SITE = os.environ["URL"]
browser = urllib.request.build_opener(
    urllib.request.ProxyHandler({}), urllib.request.HTTPCookieProcessor(http.cookiejar.CookieJar()))
slowest = {}


def call(route, **arguments):
    headers = {"content-type": "application/json", "origin": SITE}
    request = urllib.request.Request(f"{SITE}/_calls/{route}", json.dumps(arguments).encode(), headers)
    started = time.monotonic()
    try:
        body = browser.open(request, timeout=30).read()
    except urllib.error.HTTPError as refusal:
        raise SystemExit(f"{route}: {refusal.code} {refusal.read().decode()}")
    slowest[route] = max(slowest.get(route, 0), time.monotonic() - started)
    return json.loads(body or "null")


def wait_for_server():
    for _ in range(600):
        try:
            return browser.open(f"{SITE}/healthz", timeout=5)
        except OSError:
            time.sleep(0.1)
    raise SystemExit("The server didn't start.")


@contextmanager
def server(folder):
    settings = {"DATA": f"{folder}/data",
                "ADMIN_EMAIL": "ha@example.com", "ADMIN_PASSWORD": "a-long-password"}
    process = subprocess.Popen([os.environ["PROGRAM"]], env=os.environ | settings, stderr=subprocess.DEVNULL)
    try:
        wait_for_server()
        call("account/sign_in", email=settings["ADMIN_EMAIL"], password=settings["ADMIN_PASSWORD"])
        yield
    finally:
        process.terminate()
        process.wait()


def someone():
    return {"name": random.choice(TITLES) + random.choice(NAMES),
            "birth_year": random.randrange(1950, 2005), "district": random.choice(DISTRICTS)}


def record(caller, opponent, question):
    return call("intake/record", details={"caller": caller, "opponent": opponent, "question": question})


random.seed(1)
# This character grows fivefold when it's decomposed, so these are the longest keys for an index.
longest = {"name": "㌀" * 100, "district": "㌀" * 80}
longest_untitled = longest | {"name": "㌀" * 95 + " ㌀"}
longest_titled = longest | {"name": "Cô " + longest_untitled["name"]}
with tempfile.TemporaryDirectory() as folder:
    with server(folder):
        for _ in range(CALLS):
            record(someone(), someone(), "Đất này của ai?")
        record(longest, someone(), "ệ" * 1000)
        record(longest_titled, someone(), "ệ" * 1000)
    with server(folder):
        last = record(longest, longest, "ệ" * 1000)
        assert last == CALLS + 3
        assert len(call("matches/of_case", number=last)) == 2
        assert len(call("matches/to_review")) == 100
        assert len(call("overview/today")["waiting"]) == last
        assert call("search/find", query={"search": "nguyen"})["total"] > CALLS / 10
        assert call("hints/districts", typed="g") == ["Gia Lâm", "Gò Vấp"]
        assert len(call("hints/namesakes", party=longest_untitled)) == 1
        assert len(call("hints/namesakes", party=longest_titled)) == 1

for route, seconds in slowest.items():
    print(f"{route}: at most {seconds * 1000:.0f} ms")
