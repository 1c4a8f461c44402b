#!/usr/bin/env python3
"""Runs the built server on two large worlds: a crowded one, and one long chain of treaties."""
import sys
import time
from concurrent.futures import ThreadPoolExecutor

from harness import (add_guilds, agree, call, crowd, declaration, end_feuds, new_leader, peak_megabytes, preview,
                     preview_and_declare, register, renunciation, replace_treaties, send_for_bytes, server, timed)

GUILDS = 10_000


def check_feud(label, attacker, defender):
    """Declares a feud, whose sides and whose guilds' records have to follow from its chronicle."""
    records = {guild: call("GET", f"/guilds/{guild}/record") for guild in range(1, 21)}
    feud, entries = preview_and_declare(label, attacker, defender)
    assert call("GET", f"/feuds/{feud['id']}") == feud
    assert not set(feud["attackers"]) & set(feud["defenders"])

    sides = {attacker.id: "attackers", defender: "defenders"}
    for entry in entries:
        if entry["deed"] == "joined":
            assert entry["guild_id"] not in sides and sides[entry["partner_id"]] == entry["side"]
            sides[entry["guild_id"]] = entry["side"]
    for side in ("attackers", "defenders"):
        assert feud[side] == [guild for guild in sides if sides[guild] == side]
    joinings = [(entry["round"], entry["guild_id"]) for entry in entries if entry["deed"] == "joined"]
    assert joinings == sorted(joinings)
    print(f"{label}: {len(sides)} guilds, {len(entries)} entries, {entries[-1]['round']} rounds")

    for guild, before in records.items():
        deeds = [entry["deed"] for entry in entries if entry["guild_id"] == guild]
        ended = {entry["treaty_id"] for entry in entries
                 if entry["deed"] == "broke" and guild in (entry["guild_id"], entry["partner_id"])}
        assert call("GET", f"/guilds/{guild}/record") == {
            **before,
            "in_force": before["in_force"] - len(ended),
            "honored": before["honored"] + deeds.count("joined"),
            "broken": before["broken"] + deeds.count("broke"),
        }
    return feud


def preview_in_bursts(process):
    """Each preview holds every treaty in memory, so only a few may be worked out at once."""
    # Parsing the replies would make this a slow reader, whose replies the server has to keep.
    def ask(leader):
        assert send_for_bytes(*preview(leader, 2))[0] == 200

    ask(new_leader(6))
    for_one = peak_megabytes(process)
    with ThreadPoolExecutor(30) as pool:
        list(pool.map(ask, [new_leader(guild) for guild in (7, 8, 9)] * 10))
    print(f"one preview: {for_one} MB, thirty: {peak_megabytes(process)} MB")
    assert peak_megabytes(process) < 6 * for_one


def declare_while_busy():
    """Feuds read every treaty while others are being made and renounced. Each has to finish."""
    def declare(name):
        """The attacker is new, so that it can't have been drawn into one of the others' feuds."""
        timed("a declaration while busy", *declaration(register(name), 2))

    def make_treaties(pair):
        proposer, recipient = register(f"{pair}a"), register(f"{pair}b")
        for _ in range(60):
            call(*renunciation(recipient, agree(proposer, "pact", recipient, is_secret=True)))
            time.sleep(0.05)

    with ThreadPoolExecutor(7) as pool:
        jobs = [pool.submit(make_treaties, pair) for pair in range(4)]
        jobs += [pool.submit(declare, name) for name in "xyz"]
        for job in jobs:
            job.result()


with server() as process:
    add_guilds(GUILDS)
    attacker = new_leader(1)

    crowd(GUILDS, 10)
    if sys.platform == "linux":
        preview_in_bursts(process)
    crowded = check_feud("100,000 treaties", attacker, 2)
    assert len(crowded["attackers"]) + len(crowded["defenders"]) > GUILDS // 2
    declare_while_busy()

    end_feuds()
    replace_treaties(
        f"select 'pact' as kind, n as one, n + 1 as other from generate_series(2, {GUILDS - 1}) n")
    assert check_feud("one chain", attacker, 2)["defenders"] == list(range(2, GUILDS + 1))
