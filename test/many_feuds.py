#!/usr/bin/env python3
"""Runs the built server on 10,000 guilds with many feuds open: first small ones, and then large."""
from harness import (add_guilds, add_outsiders_feuds, crowd, new_leader, open_feuds, preview_and_declare, run_sql,
                     server, timed)

GUILDS = 10_000


def declare_and_surrender(label, attacker, defender):
    """Returns each guild's side, and the entries of those that kept their side in another feud."""
    feud, entries = preview_and_declare(label, attacker, defender)
    timed(f"{label}, surrender", "POST", f"/feuds/{feud['id']}/surrender", attacker.token)

    sides = {guild: side for side in ("attackers", "defenders") for guild in feud[side]}
    barred = [entry for entry in entries if "kept_feud_id" in entry]
    print(f"{label}: {len(sides)} guilds, {len(entries)} entries, {len(barred)} barred")
    assert barred
    return sides, barred


def check_small_feuds():
    """Guilds 2n - 1 and 2n are enemies in feud n."""
    crowd(GUILDS, 10)
    open_feuds(f"""
        select array[2 * n - 1] as attackers, array[2 * n] as defenders
        from generate_series(1, {GUILDS // 2}) n""")
    sides, barred = declare_and_surrender("5,000 feuds of two", new_leader(2), 3)
    assert all(sides[guild] != sides.get(guild + 1) for guild in sides if guild % 2)
    for entry in barred:
        feud = entry["kept_feud_id"]
        assert entry["guild_id"] in (2 * feud - 1, 2 * feud)
        assert sides[4 * feud - 1 - entry["guild_id"]] == sides[entry["partner_id"]]


def check_large_feuds():
    run_sql("update feud set status = 'ended', ended_at = now(), ending = 'peace' where status = 'open'")
    crowd(GUILDS // 2, 20)
    add_outsiders_feuds(GUILDS // 2, 500)
    sides, _ = declare_and_surrender("500 feuds of 5,001", new_leader(GUILDS), 1)
    assert all((side == "defenders") == (guild % 2 == 1) for guild, side in sides.items())


with server():
    add_guilds(GUILDS)
    check_small_feuds()
    check_large_feuds()
