#!/usr/bin/env python3
"""Sends the built server made-up lists for a shared hint, and times someone else's saves."""
import concurrent.futures
import itertools
import json
import time
import urllib.error

from built_server import ask_together, running_server

LARGEST_LIST = 19_990_000  # bytes, which leaves room for the hint


def refusal(caller, export, **arguments):
    try:
        caller(export, **arguments)
    except urllib.error.HTTPError as error:
        return error.code


def longest_wait(bystander, puzzle_id, call):
    """How long the bystander's slowest save takes, until that call has ended."""
    waits = []
    while not waits or not call.done():
        start = time.monotonic()
        bystander("asking/set_solved", puzzle_id=puzzle_id, is_solved=len(waits) % 2 == 0)
        waits.append(time.monotonic() - start)
        time.sleep(0.02)
    return max(waits)


def filled(entries):
    """As many of these as fit in one call."""
    listed, size = [], 0
    for entry in entries:
        size += len(json.dumps(entry, ensure_ascii=False).encode()) + 2
        if size > LARGEST_LIST:
            return listed
        listed.append(entry)


def made_up_lists(real):
    """Lists that fill a call by repeating real entries, or by varying each of their parts."""
    entry = real[0]
    yield "one entry over and over", [entry] * 100_000
    yield "one person by many names", [entry | {"name": f"{at}"} for at in range(100_000)]
    yield "everyone over and over", filled(itertools.cycle(real))
    for size in [1, 1_000, 1_000_000]:
        texts = (f"{at}".rjust(size, "x") for at in itertools.count())
        yield f"strangers with ids of {size}", filled(entry | {"id": it} for it in texts)
    for part in ["description", "puzzle_id"]:
        requests = (entry["asked"] | {part: f"{at}"} for at in itertools.count())
        yield f"one person with any {part}", filled(entry | {"asked": it} for it in requests)
    yield "everyone once", real


def play(setter, crowd, bystander):
    """The hint suits nobody by the time that it's sent, so each list could be sent for ever."""
    hint, recipients = ask_together(setter, crowd, ["Stuck"] * len(crowd))
    puzzle_id = hint["puzzle_id"]
    real = [it | {"name": "Di"} for it in recipients]
    for entry in real:
        pair = {"puzzle_id": puzzle_id, "solver_id": entry["id"]}
        for number in range(1, 31 if entry is real[0] else 2):
            setter("answering/set_tick", insight_id=number, is_ticked=True, **pair)

    for kind, listed in made_up_lists(real):
        with concurrent.futures.ThreadPoolExecutor() as pool:
            call = pool.submit(refusal, setter, "group_hint/release", listed=listed, **hint)
            wait = longest_wait(bystander, puzzle_id, call)
        assert wait < 2, f"a save waited {wait:.1f} s behind {kind}"
        assert call.result() == 400, f"{kind} got {call.result()}"


with running_server() as server:
    play(server.admin(), server.join_crowd(), server.join("Bo", "bo@example.com"))
