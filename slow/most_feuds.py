#!/usr/bin/env python3
"""Declares a feud among a million treaties, with 10,000 feuds open that each have all 10,000 guilds.

Those guilds couldn't have more among themselves, since each can keep one feud of its own open. It
takes a few minutes:

    stet build && DATA=$(mktemp -d) PORT=8090 PROGRAM=tmp/main kit/bin/with-database slow/most_feuds.py
"""
import os
import sys

sys.path.insert(0, os.path.join(os.path.dirname(__file__), "..", "test"))
from harness import add_guilds, add_outsiders_feuds, call, crowd, peak_megabytes, server, timed, token_of

GUILDS = 10_000

with server() as process:
    attacker = 2 * GUILDS + 1
    add_guilds(attacker)
    crowd(GUILDS, 99)
    add_outsiders_feuds(GUILDS, GUILDS)
    token = token_of(attacker)
    offer = call("POST", "/treaties", token, {"kind": "pact", "recipient_id": 2, "is_secret": False})
    call("POST", f"/treaties/{offer['id']}/sign", token_of(2))

    preview = timed("preview", "GET", "/preview?defender_id=1", token)
    print(f"{len(preview['chronicle'])} entries, {peak_megabytes(process)} MB")
    feud = timed("declaration", "POST", "/feuds", token, {"defender_id": 1})
    assert (feud["attackers"], feud["defenders"]) == (preview["attackers"], preview["defenders"])
    assert len(feud["attackers"]) + len(feud["defenders"]) > GUILDS // 2
    assert all(guild % 2 == 0 for guild in feud["attackers"][1:])
    assert all(guild % 2 == 1 for guild in feud["defenders"])
    timed("offer of peace", "POST", f"/feuds/{feud['id']}/peace", token)
    timed("surrender", "POST", f"/feuds/{feud['id']}/surrender", token)
