"""Starts the built server for the scripts, and calls its exports as a page would."""
import http.cookiejar, json, os, re, subprocess, time, urllib.error, urllib.request
from contextlib import contextmanager

SITE = os.environ["URL"]
COORDINATOR, PASSWORD = "ha@example.com", "a-long-password"


class Refusal(Exception):
    pass


def against(*parties):
    """The part of a call's details that names these opposing parties."""
    return {"opponents": [{"place": place, "party": party} for place, party in enumerate(parties, 1)]}


class Browser:
    def __init__(self):
        self.slowest = {}
        self.opener = urllib.request.build_opener(
            urllib.request.ProxyHandler({}), urllib.request.HTTPCookieProcessor(http.cookiejar.CookieJar()))

    def call(self, route, **arguments):
        headers = {"content-type": "application/json", "origin": SITE}
        request = urllib.request.Request(f"{SITE}/_calls/{route}", json.dumps(arguments).encode(), headers)
        started = time.monotonic()
        try:
            body = self.opener.open(request, timeout=30).read()
        except urllib.error.HTTPError as refusal:
            raise Refusal(f"{route}: {refusal.code} {refusal.read().decode()}") from None
        self.slowest[route] = max(self.slowest.get(route, 0), time.monotonic() - started)
        return json.loads(body or "null")

    def sign_in(self, email):
        self.call("account/sign_in", email=email, password=PASSWORD)
        return self


def invite(coordinator, name, role, log):
    """Signs in a new member. The server has to have SMTP=log, and to write to `log`."""
    def codes():
        return re.findall(r"/reset#([\w.~-]+)", log.read_text())

    count = len(codes())
    coordinator.call("people/invite", name=name, email=f"{name}@example.com", role=role)
    for _ in range(600):
        if len(codes()) > count:
            Browser().call("reset/set_password", code=codes()[-1], password=PASSWORD)
            return Browser().sign_in(f"{name}@example.com")
        time.sleep(0.1)
    raise SystemExit("No invitation was mailed.")


def wait_until_ready(process):
    for _ in range(600):
        if process.poll() is not None:
            break
        try:
            return Browser().opener.open(f"{SITE}/healthz", timeout=5)
        except OSError:
            time.sleep(0.1)
    raise SystemExit("The server didn't start.")


@contextmanager
def server(data, log=subprocess.DEVNULL, **settings):
    settings |= {"DATA": str(data), "ADMIN_EMAIL": COORDINATOR, "ADMIN_PASSWORD": PASSWORD}
    process = subprocess.Popen([os.environ["PROGRAM"]], env=os.environ | settings, stdout=log, stderr=log)
    try:
        wait_until_ready(process)
        yield
    finally:
        process.terminate()
        process.wait()
