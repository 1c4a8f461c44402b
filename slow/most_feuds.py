#!/usr/bin/env python3
"""Declares a feud among a million treaties, with 10,000 feuds open that each have all 10,000 guilds.

Those guilds couldn't have more among themselves, since each can keep one feud of its own open. It
takes a few minutes:

    stet build && DATA=$(mktemp -d) PORT=8090 PROGRAM=tmp/main kit/bin/with-database slow/most_feuds.py
"""
import os
import sys

sys.path.insert(0, os.path.join(os.path.dirname(__file__), "..", "test"))
from harness import (add_guilds, add_outsiders_feuds, agree, crowd, declaration, new_leader, peak_megabytes, preview,
                     server, sides_in, timed)

GUILDS = 10_000

with server() as process:
    add_guilds(2 * GUILDS + 1)
    crowd(GUILDS, 99)
    add_outsiders_feuds(GUILDS, GUILDS)
    attacker = new_leader(2 * GUILDS + 1)
    agree(attacker, "pact", new_leader(2))

    foreseen = timed("preview", *preview(attacker, 1))
    print(f"{len(foreseen['chronicle'])} entries, {peak_megabytes(process)} MB")
    feud = timed("declaration", *declaration(attacker, 1))
    assert sides_in(feud) == sides_in(foreseen)
    assert len(feud["attackers"]) + len(feud["defenders"]) > GUILDS // 2
    assert all(guild % 2 == 0 for guild in feud["attackers"][1:])
    assert all(guild % 2 == 1 for guild in feud["defenders"])
    timed("offer of peace", "POST", f"/feuds/{feud['id']}/peace", attacker.token)
    timed("surrender", "POST", f"/feuds/{feud['id']}/surrender", attacker.token)
