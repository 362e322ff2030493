"""What the scripts here share: the built server, its members, and the largest puzzle."""
import contextlib
import http.cookiejar
import json
import os
import re
import subprocess
import tempfile
import time
import urllib.request

STRENGTHS = ["nudge", "clue", "giveaway"]
PASSWORD = "a-long-password"
CROWD = 250  # Their longest requests come to more than the usual limit on a call's size.


def logged(log, pattern):
    for _ in range(3000):
        with open(log) as lines:
            if found := re.search(pattern, lines.read()):
                return found[1]
        time.sleep(0.01)
    raise TimeoutError(f"the server never logged {pattern}")


def client(port):
    cookies = urllib.request.HTTPCookieProcessor(http.cookiejar.CookieJar())
    opener = urllib.request.build_opener(cookies, urllib.request.ProxyHandler({}))

    def call(export, **arguments):
        address = f"http://127.0.0.1:{port}/_calls/{export}"
        body = json.dumps(arguments, ensure_ascii=False).encode()  # as a browser would
        request = urllib.request.Request(address, body, {"content-type": "application/json"})
        return json.load(opener.open(request, timeout=30))

    return call


class Server:
    def __init__(self, log):
        self.log = log
        self.port = logged(log, r"ready (\d+)\n")

    def admin(self):
        member = client(self.port)
        member("account/sign_in", email="ann@example.com", password=PASSWORD)
        return member

    def join(self, name, email):
        member = client(self.port)
        account = {"name": name, "email": email, "password": PASSWORD}
        member("account/join", **account)
        code = logged(self.log, rf"(?s){re.escape(email)}.*?(\w{{4}}-\w{{4}}-\w{{4}})")
        member("account/join", code=code, **account)
        return member

    def join_crowd(self):
        return [self.join(longest("", 100), f"c{at}@example.com") for at in range(CROWD)]


@contextlib.contextmanager
def running_server():
    with tempfile.TemporaryDirectory() as folder, open(f"{folder}/log", "w") as output:
        settings = os.environ | {
            "DATA": f"{folder}/data",
            "SMTP": "log",
            "ADMIN_EMAIL": "ann@example.com",
            "ADMIN_PASSWORD": PASSWORD,
        }
        program = os.environ["PROGRAM"]
        process = subprocess.Popen([program], env=settings, stdout=output, stderr=output)
        try:
            yield Server(output.name)
        finally:
            process.terminate()
            process.wait()


def longest(start, limit):
    return start.ljust(limit, "🧩")


def set_puzzle(setter):
    """Opens one of 30 insights, each needing all the earlier ones, with every text at its limit."""
    wording = {"title": longest("", 80), "statement": longest("", 5000)}
    puzzle_id = setter("puzzles/create", wording=wording)
    for number in range(1, 31):
        hints = {strength: longest(f"{number} {strength}", 500) for strength in STRENGTHS}
        details = {"title": longest("", 80), "needs": list(range(1, number)), "hints": hints}
        setter("insights/add", puzzle_id=puzzle_id, details=details)
    setter("stages/open", seen=setter("puzzles/one", id=puzzle_id))
    return puzzle_id


def ask_together(setter, crowd, descriptions):
    """Each of the crowd asks about a new puzzle. Returns the arguments that name the first one's
    proposal in a call to group_hint, and the list of who would get it."""
    puzzle_id = set_puzzle(setter)
    for solver, description in zip(crowd, descriptions):
        solver("asking/ask", puzzle_id=puzzle_id, description=description)
    first_id = setter("overview/solvers", puzzle_id=puzzle_id)[0]["id"]
    chosen = setter("answering/file", puzzle_id=puzzle_id, solver_id=first_id)["proposal"]
    hint = {"puzzle_id": puzzle_id, "chosen": chosen}
    return hint, setter("group_hint/audience", **hint)["recipients"]
