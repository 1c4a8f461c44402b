#!/usr/bin/env python3
"""Declares a feud among a million treaties while other guilds carry on. It takes a few minutes:

    stet build && DATA=$(mktemp -d) PORT=8090 PROGRAM=tmp/main kit/bin/with-database slow/largest_world.py
"""
import os
import sys
import time
from concurrent.futures import ThreadPoolExecutor

sys.path.insert(0, os.path.join(os.path.dirname(__file__), "..", "test"))
from harness import GAME_TOKEN, add_guilds, call, crowd, run_sql, server, timed, token_of

with server(), ThreadPoolExecutor(2) as pool:
    add_guilds(10_000)
    crowd(10_000, 100)
    attacker = token_of(1)
    preview = timed("preview", "GET", "/preview?defender_id=2", attacker)
    honored = next(entry for entry in preview["chronicle"] if entry["deed"] == "joined")
    newcomers = [call("POST", "/guilds", GAME_TOKEN, {"name": name, "members": 1})["id"] for name in "ab"]
    proposer, recipient = map(token_of, newcomers)

    feud = pool.submit(timed, "declaration", "POST", "/feuds", attacker, {"defender_id": 2})
    time.sleep(5)
    renunciation = pool.submit(
        timed, "renunciation", "POST", f"/treaties/{honored['treaty_id']}/renounce", token_of(honored["guild_id"]))

    # None of these has to wait for the declaration.
    for kind in ("pact", "neutrality"):
        offer = call("POST", "/treaties", proposer, {"kind": kind, "recipient_id": newcomers[1], "is_secret": True})
        call("POST", f"/treaties/{offer['id']}/sign", recipient)
    assert not feud.done()
    while not feud.done():
        began = time.monotonic()
        token_of(2)
        call("GET", "/treaties?status=broken")
        assert time.monotonic() - began < 10
        time.sleep(1)

    assert renunciation.result()["status"] == "renounced"
    assert (feud.result()["attackers"], feud.result()["defenders"]) == (preview["attackers"], preview["defenders"])
    assert int(run_sql("select count(*) from chronicle_entry")) == len(preview["chronicle"])
    record = timed("record", "GET", f"/guilds/{honored['guild_id']}/record")
    assert (record["honored"], record["renounced"]) == (1, 1)
