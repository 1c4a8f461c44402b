#!/usr/bin/env python3
"""Starts two copies of the built server at once on many old names, and races them for new ones."""
import time
from concurrent.futures import ThreadPoolExecutor
from contextlib import ExitStack

from harness import call, registration, run_sql, send, server

GUILDS = 10_000
SWORDS = "\u2694\ufe0f" * 27


def status_for(name, copy):
    return send(*registration(name), copy=copy)[0]


# An earlier build left the marks in a name's key. These names have 60 characters.
with server():
    run_sql(f"""
        insert into guild (name, name_key, members)
        select name, name, 1
        from (select '{SWORDS}' || lpad(n::text, 6, '0') as name from generate_series(1, {GUILDS}) n) old""")

with ExitStack() as running, ThreadPoolExecutor(6) as pool:
    began = time.monotonic()
    list(pool.map(lambda copy: running.enter_context(server(copy)), (0, 1)))
    print(f"starting on {GUILDS} old names: {time.monotonic() - began:.2f} s")

    for guild in (1, GUILDS // 2, GUILDS):
        name = f"{SWORDS}{guild:06}"
        assert call("GET", f"/guilds/{guild}")["name"] == name
        assert [status_for(name, 0), status_for(name.replace("\ufe0f", ""), 1)] == [409, 409]

    for race in range(20):
        names = [f"\u2694{marks}\u2620 {race}" for marks in ("", "\ufe0f", "\u200d", "\ufe0f\u200d")]
        statuses = sorted(pool.map(status_for, names, (0, 1, 0, 1)))
        assert statuses == [201, 409, 409, 409], statuses
