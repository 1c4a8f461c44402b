#!/usr/bin/env python3
"""Runs the built server on two large worlds: a crowded one, and one long chain of treaties."""
import sys
import time
from concurrent.futures import ThreadPoolExecutor

from harness import (GAME_TOKEN, add_guilds, call, crowd, end_feuds, peak_megabytes, read_chronicle,
                     replace_treaties, send_for_bytes, server, timed, token_of)

GUILDS = 10_000


def play(label, token, defender):
    records = {guild: call("GET", f"/guilds/{guild}/record") for guild in range(1, 21)}
    preview = timed(f"{label}, preview", "GET", f"/preview?defender_id={defender}", token)
    feud = timed(f"{label}, declaration", "POST", "/feuds", token, {"defender_id": defender})
    assert call("GET", f"/feuds/{feud['id']}") == feud
    assert (feud["attackers"], feud["defenders"]) == (preview["attackers"], preview["defenders"])
    assert not set(feud["attackers"]) & set(feud["defenders"])

    entries = read_chronicle(feud)
    assert entries == preview["chronicle"]
    sides = {1: "attackers", defender: "defenders"}
    for entry in entries:
        if entry["deed"] == "joined":
            assert entry["guild_id"] not in sides and sides[entry["partner_id"]] == entry["side"]
            sides[entry["guild_id"]] = entry["side"]
    for side in ("attackers", "defenders"):
        assert feud[side] == [guild for guild in sides if sides[guild] == side]
    joinings = [(entry["round"], entry["guild_id"]) for entry in entries if entry["deed"] == "joined"]
    assert joinings == sorted(joinings)
    print(f"{label}: {len(sides)} guilds, {len(entries)} entries, {entries[-1]['round']} rounds")

    for guild, before in records.items():
        deeds = [entry["deed"] for entry in entries if entry["guild_id"] == guild]
        ended = {entry["treaty_id"] for entry in entries
                 if entry["deed"] == "broke" and guild in (entry["guild_id"], entry["partner_id"])}
        assert call("GET", f"/guilds/{guild}/record") == {
            **before,
            "in_force": before["in_force"] - len(ended),
            "honored": before["honored"] + deeds.count("joined"),
            "broken": before["broken"] + deeds.count("broke"),
        }
    return feud


def preview_in_bursts(process):
    """Each preview holds every treaty in memory, so only a few may be worked out at once."""
    # Parsing the replies would make this a slow reader, whose replies the server has to keep.
    def preview(token):
        assert send_for_bytes("GET", "/preview?defender_id=2", token)[0] == 200

    preview(token_of(6))
    for_one = peak_megabytes(process)
    with ThreadPoolExecutor(30) as pool:
        list(pool.map(preview, [token_of(guild) for guild in (7, 8, 9)] * 10))
    print(f"one preview: {for_one} MB, thirty: {peak_megabytes(process)} MB")
    assert peak_megabytes(process) < 6 * for_one


def play_while_busy():
    """Feuds read every treaty while others are being made and renounced. Each has to finish."""
    def declare(name):
        """The attacker is new, so that it can't have been drawn into one of the others' feuds."""
        guild = call("POST", "/guilds", GAME_TOKEN, {"name": name, "members": 1})["id"]
        timed("a declaration while busy", "POST", "/feuds", token_of(guild), {"defender_id": 2})

    def make_treaties(pair):
        guilds = [call("POST", "/guilds", GAME_TOKEN, {"name": f"{pair}{end}", "members": 1})["id"]
                  for end in "ab"]
        proposer, recipient = map(token_of, guilds)
        proposal = {"kind": "pact", "recipient_id": guilds[1], "is_secret": True}
        for _ in range(60):
            treaty = call("POST", "/treaties", proposer, proposal)["id"]
            call("POST", f"/treaties/{treaty}/sign", recipient)
            call("POST", f"/treaties/{treaty}/renounce", recipient)
            time.sleep(0.05)

    with ThreadPoolExecutor(7) as pool:
        jobs = [pool.submit(make_treaties, pair) for pair in range(4)]
        jobs += [pool.submit(declare, name) for name in "xyz"]
        for job in jobs:
            job.result()


with server() as process:
    add_guilds(GUILDS)
    token = token_of(1)

    crowd(GUILDS, 10)
    if sys.platform == "linux":
        preview_in_bursts(process)
    crowded = play("100,000 treaties", token, 2)
    assert len(crowded["attackers"]) + len(crowded["defenders"]) > GUILDS // 2
    play_while_busy()

    end_feuds()
    replace_treaties(
        f"select 'pact' as kind, n as one, n + 1 as other from generate_series(2, {GUILDS - 1}) n")
    assert play("one chain", token, 2)["defenders"] == list(range(2, GUILDS + 1))
