#!/usr/bin/env python3
"""Plays the largest puzzle through the built server. One solver is given all 90 hints, by the
setter and five helpers in turn."""
import itertools

from built_server import STRENGTHS, longest, running_server, set_puzzle

HELPER_NAMES = [longest(f"Helper {number}", 100) for number in range(5)]


def take_on(setter, helpers, puzzle_id):
    for helper in helpers:
        helper("asking/set_solved", puzzle_id=puzzle_id, is_solved=True)
        helper("helping/offer", puzzle_id=puzzle_id)
    for offer in setter("helping/volunteers", puzzle_id=puzzle_id)["offers"]:
        setter("helping/accept", seen=offer)


def play(setter, solver, helpers):
    puzzle_id = set_puzzle(setter)
    take_on(setter, helpers, puzzle_id)
    assert solver("helping/names", puzzle_id=puzzle_id) == HELPER_NAMES
    turns = itertools.cycle([setter] + helpers)
    for number in range(1, 31):
        for _ in STRENGTHS:
            answerer = next(turns)
            solver("asking/ask", puzzle_id=puzzle_id, description=longest("", 2000))
            solver_id = answerer("overview/solvers", puzzle_id=puzzle_id)[0]["id"]
            pair = {"puzzle_id": puzzle_id, "solver_id": solver_id}
            file = answerer("answering/file", **pair)
            answer = {"seen": file["waiting"], "chosen": file["proposal"]}
            answerer("answering/release", solver_id=solver_id, **answer)
        answerer("answering/set_tick", insight_id=number, is_ticked=True, **pair)

    history = solver("asking/thread", puzzle_id=puzzle_id)["history"]
    assert [it["answerer"] for it in history] == (["Admin"] + HELPER_NAMES) * 15
    received = [it["text"] for it in history]
    assert received == [longest(f"{n} {s}", 500) for n in range(1, 31) for s in STRENGTHS]


with running_server() as server:
    helpers = [server.join(name, f"h{at}@example.com") for at, name in enumerate(HELPER_NAMES)]
    play(server.admin(), server.join("Bo", "bo@example.com"), helpers)
