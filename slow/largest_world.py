#!/usr/bin/env python3
"""Declares a feud among a million treaties while other guilds carry on. It takes a few minutes:

    stet build && DATA=$(mktemp -d) PORT=8090 PROGRAM=tmp/main kit/bin/with-database slow/largest_world.py
"""
import os
import sys
import time
from concurrent.futures import ThreadPoolExecutor

sys.path.insert(0, os.path.join(os.path.dirname(__file__), "..", "test"))
from harness import (add_guilds, agree, call, crowd, declaration, new_leader, preview, register, renunciation,
                     run_sql, server, sides_in, timed)

with server(), ThreadPoolExecutor(2) as pool:
    add_guilds(10_000)
    crowd(10_000, 100)
    attacker = new_leader(1)
    foreseen = timed("preview", *preview(attacker, 2))
    honored = next(entry for entry in foreseen["chronicle"] if entry["deed"] == "joined")
    proposer, recipient = register("a"), register("b")

    feud = pool.submit(timed, "declaration", *declaration(attacker, 2))
    time.sleep(5)
    renouncing = pool.submit(
        timed, "renunciation", *renunciation(new_leader(honored["guild_id"]), honored["treaty_id"]))

    # None of these has to wait for the declaration.
    for kind in ("pact", "neutrality"):
        agree(proposer, kind, recipient, is_secret=True)
    assert not feud.done()
    while not feud.done():
        began = time.monotonic()
        new_leader(2)
        call("GET", "/treaties?status=broken")
        assert time.monotonic() - began < 10
        time.sleep(1)

    assert renouncing.result()["status"] == "renounced"
    assert sides_in(feud.result()) == sides_in(foreseen)
    assert int(run_sql("select count(*) from chronicle_entry")) == len(foreseen["chronicle"])
    record = timed("record", "GET", f"/guilds/{honored['guild_id']}/record")
    assert (record["honored"], record["renounced"]) == (1, 1)
