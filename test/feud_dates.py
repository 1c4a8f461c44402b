#!/usr/bin/env python3
"""Signs treaties just as a feud is declared. It has to go by those that were signed before its date."""
import itertools
import random
import time
from concurrent.futures import ThreadPoolExecutor
from datetime import datetime

from harness import (add_guilds, add_outsiders_feuds, call, declaration, end_feuds, propose, read_chronicle,
                     register, send, server, signing)

numbers = itertools.count()
pool = ThreadPoolExecutor(1)


def three_guilds():
    return [register(f"Guild {next(numbers)}") for _ in range(3)]


def later(delay, *request):
    time.sleep(max(delay, 0))
    return call(*request)


def seconds_after(feud, treaty):
    signed, declared = (datetime.fromisoformat(at.replace("Z", "+00:00"))
                        for at in (treaty["signed_at"], feud["declared_at"]))
    return (signed - declared).total_seconds()


def sign_while_open_feuds_are_read():
    """Returns false if the declaration was so slow to start that a treaty was signed before it."""
    ravens, wolves, otters = three_guilds()
    pact, neutrality = propose(wolves, "pact", otters, is_secret=True), propose(ravens, "neutrality", wolves)
    declaring = pool.submit(call, *declaration(ravens, wolves.id))
    signed = [later(0.05, *signing(otters, pact)), call(*signing(wolves, neutrality))]
    feud = declaring.result()
    if any(seconds_after(feud, treaty) <= 0 for treaty in signed):
        return False

    assert [entry["deed"] for entry in read_chronicle(feud)] == ["declared", "was_attacked"]
    for treaty in signed:
        assert call("GET", f"/treaties/{treaty['id']}", wolves.token) == treaty
    assert send("GET", f"/treaties/{pact}")[0] == 404
    assert call("GET", f"/guilds/{ravens.id}/record") == {
        "guild_id": ravens.id, "in_force": 1, "honored": 0, "broken": 0, "renounced": 0}
    return True


def race_closely():
    attacker, defender, partner = three_guilds()
    pact, lead = propose(defender, "pact", partner), random.uniform(-0.004, 0.004)
    declaring = pool.submit(later, lead, *declaration(attacker, defender.id))
    treaty = later(-lead, *signing(partner, pact))
    feud = declaring.result()
    gap = seconds_after(feud, treaty)
    assert gap == 0 or (partner.id in feud["defenders"]) == (gap < 0), (feud, treaty)


with server():
    add_guilds(10_500)
    add_outsiders_feuds(10_000, 500)
    assert any(sign_while_open_feuds_are_read() for _ in range(20))
    end_feuds()
    for _ in range(300):
        race_closely()
