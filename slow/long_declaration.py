#!/usr/bin/env python3
"""Keeps two copies of the server busy during a declaration among 950,000 treaties. Only the requests
that have to wait for it may. It takes a minute or two:

    stet build && DATA=$(mktemp -d) PORT=8090 PROGRAM=tmp/main kit/bin/with-database slow/long_declaration.py
"""
import os
import sys
import time
from concurrent.futures import ThreadPoolExecutor

sys.path.insert(0, os.path.join(os.path.dirname(__file__), "..", "test"))
from harness import GAME_TOKEN, add_guilds, call, crowd, register, send, server, timed, token_of

A, B = 0, 1
UPDATES = 1000
times = []

# With more cores, few requests would happen to share the declaration's.
os.environ["STET_CORES"] = "1"


def at_once(*request, copy=A):
    began = time.monotonic()
    reply = send(*request, copy=copy)
    times.append((time.monotonic() - began, *request[:2]))
    return reply[0]


def agree(by, to):
    pact = call("POST", "/treaties", by.token, {"kind": "pact", "recipient_id": to.id, "is_secret": False})["id"]
    return call("POST", f"/treaties/{pact}/sign", to.token)["id"]


def open_feud(by, against):
    return f"/feuds/{call('POST', '/feuds', by.token, {'defender_id': against.id})['id']}"


def renewals(preview):
    """The proposals with which ten guilds would renew a treaty that they're about to break."""
    found = {}
    for entry in preview["chronicle"]:
        if entry["deed"] == "broke" and entry["guild_id"] > 100:
            kind = call("GET", f"/treaties/{entry['treaty_id']}")["kind"]
            if kind != "oath":
                found[entry["guild_id"]] = {"kind": kind, "recipient_id": entry["partner_id"], "is_secret": False}
        if len(found) == 10:
            return [("POST", "/treaties", token_of(guild), body) for guild, body in found.items()]


def keep_proposing(request):
    while not declaration.done():
        assert at_once(*request) in (201, 409)
        time.sleep(1)


def keep_reading():
    while not declaration.done():
        assert at_once("GET", on_wolves) == at_once("GET", f"{on_wolves}/chronicle") == 200
        time.sleep(0.1)


with server(A), server(B), ThreadPoolExecutor(UPDATES + 20) as pool:
    add_guilds(10_000)
    ravens, wolves, otters, moles, bears = map(register, ["Ravens", "Wolves", "Otters", "Moles", "Bears"])
    on_wolves, on_moles = open_feud(bears, wolves), open_feud(otters, moles)
    crowd(10_000, 95)
    pact = agree(wolves, ravens)
    attacker = token_of(1)
    proposals = renewals(call("GET", "/preview?defender_id=2", attacker))

    declaration = pool.submit(timed, "declaration", "POST", "/feuds", attacker, {"defender_id": 2})
    reader = pool.submit(keep_reading)
    time.sleep(1)
    proposers = [pool.submit(keep_proposing, request) for request in proposals]
    ousted = pool.submit(send, "POST", "/feuds", ravens.token, {"defender_id": moles.id}, copy=B)
    time.sleep(0.2)
    renunciation = pool.submit(send, "POST", f"/treaties/{pact}/renounce", wolves.token, copy=B)
    updates = [pool.submit(send, "PATCH", "/guilds/1", GAME_TOKEN, {"members": 5}) for _ in range(UPDATES)]
    time.sleep(1)

    assert at_once("POST", f"/guilds/{ravens.id}/token", GAME_TOKEN, copy=B) == 201
    assert at_once("GET", "/my-guild", ravens.token, copy=B) == 401
    assert at_once("POST", f"{on_wolves}/surrender", wolves.token, copy=B) == 200
    assert not any(job.done() for job in [declaration, ousted, renunciation, *updates])
    while not declaration.done():
        assert at_once("POST", "/guilds/77/token", GAME_TOKEN) == 201
        assert at_once("POST", f"{on_moles}/peace", moles.token) == 200
        assert at_once("DELETE", f"{on_moles}/peace", moles.token) == 200
        time.sleep(0.4)  # This keeps the Moles under their rate limit.

    for job in [declaration, reader, *proposers]:
        job.result()
    assert ousted.result()[0] == 401 and call("GET", f"/feuds?guild_id={ravens.id}")["items"] == []
    assert renunciation.result()[0] == 200
    assert all(update.result()[0] == 200 for update in updates)
    print("the slowest of the others: {:.2f} s, {} {}".format(*max(times)))
    assert max(times)[0] < 1
