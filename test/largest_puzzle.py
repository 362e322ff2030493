#!/usr/bin/env python3
"""Plays the largest puzzle through the built server: 30 insights, each of which needs all the
earlier ones, with every text at its limit. One solver is given all 90 hints, by the setter and five
helpers in turn. Then a crowd is sent one hint, and made-up lists are sent while someone saves."""
import concurrent.futures
import http.cookiejar
import itertools
import json
import os
import re
import subprocess
import tempfile
import time
import urllib.error
import urllib.request

STRENGTHS = ["nudge", "clue", "giveaway"]
PASSWORD = "a-long-password"
CROWD = 250  # Their requests come to more than the usual limit on a call's size.
LARGEST_LIST = 19_990_000  # bytes, which leaves room for the hint


def logged(log, pattern):
    for _ in range(3000):
        with open(log) as lines:
            if found := re.search(pattern, lines.read()):
                return found[1]
        time.sleep(0.01)
    raise TimeoutError(f"the server never logged {pattern}")


def client(port):
    cookies = urllib.request.HTTPCookieProcessor(http.cookiejar.CookieJar())
    opener = urllib.request.build_opener(cookies, urllib.request.ProxyHandler({}))

    def call(export, **arguments):
        address = f"http://127.0.0.1:{port}/_calls/{export}"
        body = json.dumps(arguments, ensure_ascii=False).encode()  # as a browser would
        request = urllib.request.Request(address, body, {"content-type": "application/json"})
        return json.load(opener.open(request, timeout=30))

    return call


def longest(start, limit):
    return start.ljust(limit, "🧩")


HELPER_NAMES = [longest(f"Helper {number}", 100) for number in range(5)]


def set_puzzle(setter):
    wording = {"title": longest("", 80), "statement": longest("", 5000)}
    puzzle_id = setter("puzzles/create", wording=wording)
    for number in range(1, 31):
        hints = {strength: longest(f"{number} {strength}", 500) for strength in STRENGTHS}
        details = {"title": longest("", 80), "needs": list(range(1, number)), "hints": hints}
        setter("insights/add", puzzle_id=puzzle_id, details=details)
    setter("stages/open", seen=setter("puzzles/one", id=puzzle_id))
    return puzzle_id


def take_on(setter, helpers, puzzle_id):
    for helper in helpers:
        helper("asking/set_solved", puzzle_id=puzzle_id, is_solved=True)
        helper("helping/offer", puzzle_id=puzzle_id)
    for offer in setter("helping/volunteers", puzzle_id=puzzle_id)["offers"]:
        setter("helping/accept", seen=offer)


def play(setter, solver, helpers):
    puzzle_id = set_puzzle(setter)
    take_on(setter, helpers, puzzle_id)
    assert solver("helping/names", puzzle_id=puzzle_id) == HELPER_NAMES
    turns = itertools.cycle([setter] + helpers)
    for number in range(1, 31):
        for _ in STRENGTHS:
            answerer = next(turns)
            solver("asking/ask", puzzle_id=puzzle_id, description=longest("", 2000))
            solver_id = answerer("overview/solvers", puzzle_id=puzzle_id)[0]["id"]
            pair = {"puzzle_id": puzzle_id, "solver_id": solver_id}
            file = answerer("answering/file", **pair)
            answer = {"seen": file["waiting"], "chosen": file["proposal"]}
            answerer("answering/release", solver_id=solver_id, **answer)
        answerer("answering/set_tick", insight_id=number, is_ticked=True, **pair)

    history = solver("asking/thread", puzzle_id=puzzle_id)["history"]
    assert [it["answerer"] for it in history] == (["Admin"] + HELPER_NAMES) * 15
    received = [it["text"] for it in history]
    assert received == [longest(f"{n} {s}", 500) for n in range(1, 31) for s in STRENGTHS]


def play_crowd(setter, crowd):
    puzzle_id = set_puzzle(setter)
    for number, solver in enumerate(crowd):
        solver("asking/ask", puzzle_id=puzzle_id, description=longest(f"{number}", 2000))
    first_id = setter("overview/solvers", puzzle_id=puzzle_id)[0]["id"]
    chosen = setter("answering/file", puzzle_id=puzzle_id, solver_id=first_id)["proposal"]
    listed = setter("group_hint/audience", puzzle_id=puzzle_id, chosen=chosen)["recipients"]
    sent = setter("group_hint/release", puzzle_id=puzzle_id, listed=listed, chosen=chosen)
    assert sent == len(crowd)
    for number, solver in enumerate(crowd):
        [answer] = solver("asking/thread", puzzle_id=puzzle_id)["history"]
        assert answer["request"]["description"] == longest(f"{number}", 2000)
        assert answer["text"] == longest("1 nudge", 500)


def refusal(caller, export, **arguments):
    try:
        caller(export, **arguments)
    except urllib.error.HTTPError as error:
        return error.code


def longest_wait(bystander, puzzle_id, call):
    """How long the bystander's slowest save takes, until that call has ended."""
    waits = []
    while not waits or not call.done():
        start = time.monotonic()
        bystander("asking/set_solved", puzzle_id=puzzle_id, is_solved=len(waits) % 2 == 0)
        waits.append(time.monotonic() - start)
        time.sleep(0.02)
    return max(waits)


def filled(entries):
    """As many of these as fit in one call."""
    listed, size = [], 0
    for entry in entries:
        size += len(json.dumps(entry, ensure_ascii=False).encode()) + 2
        if size > LARGEST_LIST:
            return listed
        listed.append(entry)


def made_up_lists(real):
    """Lists that fill a call by repeating real entries, or by varying each of their parts."""
    entry = real[0]
    yield "one entry over and over", [entry] * 100_000
    yield "one person by many names", [entry | {"name": f"{at}"} for at in range(100_000)]
    yield "everyone over and over", filled(itertools.cycle(real))
    for size in [1, 1_000, 1_000_000]:
        texts = (f"{at}".rjust(size, "x") for at in itertools.count())
        yield f"strangers with ids of {size}", filled(entry | {"id": it} for it in texts)
    for part in ["description", "puzzle_id"]:
        requests = (entry["asked"] | {part: f"{at}"} for at in itertools.count())
        yield f"one person with any {part}", filled(entry | {"asked": it} for it in requests)
    yield "everyone once", real


def play_made_up_lists(setter, crowd, bystander):
    """The hint suits nobody by the time that it's sent, so each list could be sent for ever."""
    puzzle_id = set_puzzle(setter)
    for solver in crowd:
        solver("asking/ask", puzzle_id=puzzle_id, description="Stuck")
    first_id = setter("overview/solvers", puzzle_id=puzzle_id)[0]["id"]
    chosen = setter("answering/file", puzzle_id=puzzle_id, solver_id=first_id)["proposal"]
    hint = {"puzzle_id": puzzle_id, "chosen": chosen}
    real = [it | {"name": "Di"} for it in setter("group_hint/audience", **hint)["recipients"]]
    for entry in real:
        pair = {"puzzle_id": puzzle_id, "solver_id": entry["id"]}
        for number in range(1, 31 if entry is real[0] else 2):
            setter("answering/set_tick", insight_id=number, is_ticked=True, **pair)

    for kind, listed in made_up_lists(real):
        with concurrent.futures.ThreadPoolExecutor() as pool:
            call = pool.submit(refusal, setter, "group_hint/release", listed=listed, **hint)
            wait = longest_wait(bystander, puzzle_id, call)
        assert wait < 2, f"a save waited {wait:.1f} s behind {kind}"
        assert call.result() == 400, f"{kind} got {call.result()}"


def join(port, log, name, email):
    member = client(port)
    account = {"name": name, "email": email, "password": PASSWORD}
    member("account/join", **account)
    code = logged(log, rf"(?s){re.escape(email)}.*?(\w{{4}}-\w{{4}}-\w{{4}})")
    member("account/join", code=code, **account)
    return member


def sign_in_everyone(log):
    port = logged(log, r"ready (\d+)\n")
    setter = client(port)
    setter("account/sign_in", email="ann@example.com", password=PASSWORD)
    solver = join(port, log, "Bo", "bo@example.com")
    helpers = [join(port, log, name, f"h{at}@example.com") for at, name in enumerate(HELPER_NAMES)]
    crowd = [join(port, log, longest("", 100), f"c{at}@example.com") for at in range(CROWD)]
    return setter, solver, helpers, crowd


with tempfile.TemporaryDirectory() as folder, open(f"{folder}/log", "w") as output:
    settings = {
        "DATA": f"{folder}/data",
        "SMTP": "log",
        "ADMIN_EMAIL": "ann@example.com",
        "ADMIN_PASSWORD": PASSWORD,
    }
    program = os.environ["PROGRAM"]
    server = subprocess.Popen([program], env=os.environ | settings, stdout=output, stderr=output)
    try:
        setter, solver, helpers, crowd = sign_in_everyone(output.name)
        play(setter, solver, helpers)
        play_crowd(setter, crowd)
        play_made_up_lists(setter, crowd, solver)
    finally:
        server.terminate()
        server.wait()
