#!/usr/bin/env python3
"""Keeps two copies of the server busy during a declaration among 950,000 treaties. Only the requests
that have to wait for it may. It takes a minute or two:

    stet build && DATA=$(mktemp -d) PORT=8090 PROGRAM=tmp/main kit/bin/with-database slow/long_declaration.py
"""
import os
import sys
import time
from concurrent.futures import ThreadPoolExecutor

sys.path.insert(0, os.path.join(os.path.dirname(__file__), "..", "test"))
from harness import (GAME_TOKEN, add_guilds, agree, call, crowd, declaration, new_leader, preview, proposal, register,
                     renunciation, send, server, timed)

A, B = 0, 1
UPDATES = 1000
times = []

# With more cores, few requests would happen to share the declaration's.
os.environ["STET_CORES"] = "1"


def without_delay(*request, copy=A):
    """Sends a request that mustn't wait, notes how long it took, and returns its status."""
    began = time.monotonic()
    reply = send(*request, copy=copy)
    times.append((time.monotonic() - began, *request[:2]))
    return reply[0]


def open_feud(by, against):
    return f"/feuds/{call(*declaration(by, against.id))['id']}"


def renewals(foreseen):
    """The proposals with which ten guilds would renew a treaty that they're about to break."""
    found = {}
    for entry in foreseen["chronicle"]:
        if entry["deed"] == "broke" and entry["guild_id"] > 100:
            kind = call("GET", f"/treaties/{entry['treaty_id']}")["kind"]
            if kind != "oath":
                found[entry["guild_id"]] = (kind, entry["partner_id"])
        if len(found) == 10:
            return [proposal(new_leader(guild), kind, partner) for guild, (kind, partner) in found.items()]


def keep_proposing(request):
    while not declaring.done():
        assert without_delay(*request) in (201, 409)
        time.sleep(1)


def keep_reading():
    while not declaring.done():
        assert without_delay("GET", on_wolves) == without_delay("GET", f"{on_wolves}/chronicle") == 200
        time.sleep(0.1)


with server(A), server(B), ThreadPoolExecutor(UPDATES + 20) as pool:
    add_guilds(10_000)
    ravens, wolves, otters, moles, bears = map(register, ["Ravens", "Wolves", "Otters", "Moles", "Bears"])
    on_wolves, on_moles = open_feud(bears, wolves), open_feud(otters, moles)
    crowd(10_000, 95)
    pact = agree(wolves, "pact", ravens)
    attacker = new_leader(1)
    proposals = renewals(call(*preview(attacker, 2)))

    declaring = pool.submit(timed, "declaration", *declaration(attacker, 2))
    reader = pool.submit(keep_reading)
    time.sleep(1)
    proposers = [pool.submit(keep_proposing, request) for request in proposals]
    ousted = pool.submit(send, *declaration(ravens, moles.id), copy=B)
    time.sleep(0.2)
    renouncing = pool.submit(send, *renunciation(wolves, pact), copy=B)
    updates = [pool.submit(send, "PATCH", "/guilds/1", GAME_TOKEN, {"members": 5}) for _ in range(UPDATES)]
    time.sleep(1)

    assert without_delay("POST", f"/guilds/{ravens.id}/token", GAME_TOKEN, copy=B) == 201
    assert without_delay("GET", "/my-guild", ravens.token, copy=B) == 401
    assert without_delay("POST", f"{on_wolves}/surrender", wolves.token, copy=B) == 200
    assert not any(job.done() for job in [declaring, ousted, renouncing, *updates])
    while not declaring.done():
        assert without_delay("POST", "/guilds/77/token", GAME_TOKEN) == 201
        assert without_delay("POST", f"{on_moles}/peace", moles.token) == 200
        assert without_delay("DELETE", f"{on_moles}/peace", moles.token) == 200
        time.sleep(0.4)  # This keeps the Moles under their rate limit.

    for job in [declaring, reader, *proposers]:
        job.result()
    assert ousted.result()[0] == 401 and call("GET", f"/feuds?guild_id={ravens.id}")["items"] == []
    assert renouncing.result()[0] == 200
    assert all(update.result()[0] == 200 for update in updates)
    print("the slowest of the others: {:.2f} s, {} {}".format(*max(times)))
    assert max(times)[0] < 1
