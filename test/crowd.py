#!/usr/bin/env python3
"""Sends one hint to a crowd with the longest requests, through the built server."""
from built_server import ask_together, longest, running_server


def play(setter, crowd):
    descriptions = [longest(f"{number}", 2000) for number in range(len(crowd))]
    hint, listed = ask_together(setter, crowd, descriptions)
    assert setter("group_hint/release", listed=listed, **hint) == len(crowd)
    for solver, description in zip(crowd, descriptions):
        [answer] = solver("asking/thread", puzzle_id=hint["puzzle_id"])["history"]
        assert answer["request"]["description"] == description
        assert answer["text"] == longest("1 nudge", 500)


with running_server() as server:
    play(server.admin(), server.join_crowd())
