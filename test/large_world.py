#!/usr/bin/env python3
"""Runs the built server on two large worlds: a crowded one, and one long chain of treaties."""
import json
import os
import subprocess
import time
import urllib.request
from concurrent.futures import ThreadPoolExecutor

GUILDS = 10_000
GAME_TOKEN = "the-game-token-for-this-script"


def call(method, path, token=None, body=None):
    headers = {"content-type": "application/json"}
    if token:
        headers["authorization"] = f"Bearer {token}"
    data = None if body is None else json.dumps(body).encode()
    request = urllib.request.Request(os.environ["URL"] + path, data, headers, method=method)
    with urllib.request.urlopen(request, timeout=60) as reply:
        return json.load(reply)


def timed(label, *request):
    began = time.monotonic()
    reply = call(*request)
    print(f"{label}: {time.monotonic() - began:.2f} s")
    return reply


def run_sql(statement):
    command = ["psql", os.environ["DATABASE_URL"], "-qv", "ON_ERROR_STOP=1", "-c", statement]
    subprocess.run(command, check=True)


def replace_treaties(pairs):
    """`pairs` is a query for each new treaty's kind and its two guilds."""
    run_sql(f"""
        update treaty set status = 'renounced' where status = 'active';
        insert into treaty
          (id, kind, proposer_id, recipient_id, is_secret, status, signed_at, seniority)
        select md5(seniority::text), kind, one, other, false, 'active', now(), seniority
        from (select *, nextval('treaty_seniority') as seniority from ({pairs}) pairs) numbered
        on conflict do nothing;
        analyze guild, treaty""")


def read_chronicle(feud):
    path = f"/feuds/{feud['id']}/chronicle"
    page = call("GET", path)
    entries = page["items"]
    while page.get("next"):
        page = call("GET", f"{path}?after={page['next']}")
        entries += page["items"]
    return entries


def play(label, token, defender):
    preview = timed(f"{label}, preview", "GET", f"/preview?defender_id={defender}", token)
    feud = timed(f"{label}, declaration", "POST", "/feuds", token, {"defender_id": defender})
    assert call("GET", f"/feuds/{feud['id']}") == feud
    assert (feud["attackers"], feud["defenders"]) == (preview["attackers"], preview["defenders"])
    assert not set(feud["attackers"]) & set(feud["defenders"])

    entries = read_chronicle(feud)
    assert entries == preview["chronicle"]
    sides = {1: "attackers", defender: "defenders"}
    for entry in entries:
        if entry["deed"] == "joined":
            assert entry["guild_id"] not in sides and sides[entry["partner_id"]] == entry["side"]
            sides[entry["guild_id"]] = entry["side"]
    for side in ("attackers", "defenders"):
        assert feud[side] == [guild for guild in sides if sides[guild] == side]
    joinings = [(entry["round"], entry["guild_id"]) for entry in entries if entry["deed"] == "joined"]
    assert joinings == sorted(joinings)
    print(f"{label}: {len(sides)} guilds, {len(entries)} entries, {entries[-1]['round']} rounds")
    return feud


def token_of(guild):
    return call("POST", f"/guilds/{guild}/token", GAME_TOKEN)["token"]


def play_while_busy():
    """Feuds read every treaty, so they conflict with all other writes. Each still has to finish."""
    def declare(guild):
        timed("a declaration while busy", "POST", "/feuds", token_of(guild), {"defender_id": 2})

    def make_treaties(pair):
        guilds = [call("POST", "/guilds", GAME_TOKEN, {"name": f"{pair}{end}", "members": 1})["id"]
                  for end in "ab"]
        proposer, recipient = map(token_of, guilds)
        proposal = {"kind": "pact", "recipient_id": guilds[1], "is_secret": True}
        for _ in range(60):
            treaty = call("POST", "/treaties", proposer, proposal)["id"]
            call("POST", f"/treaties/{treaty}/sign", recipient)
            call("POST", f"/treaties/{treaty}/renounce", recipient)
            time.sleep(0.05)

    with ThreadPoolExecutor(7) as pool:
        jobs = [pool.submit(make_treaties, pair) for pair in range(4)]
        jobs += [pool.submit(declare, guild) for guild in (3, 4, 5)]
        for job in jobs:
            job.result()


def wait_until_up():
    for _ in range(300):
        try:
            return call("GET", "/guilds")
        except OSError:
            time.sleep(0.1)
    raise SystemExit("the server didn't start")


def main():
    wait_until_up()
    run_sql(f"""
        insert into guild (name, name_key, members)
        select lpad(n::text, 60, 'x'), n, n from generate_series(1, {GUILDS}) n""")
    token = token_of(1)

    replace_treaties(f"""
        select (array['pact', 'pact', 'pact', 'oath', 'neutrality'])[1 + step % 5] as kind,
          n as one, 1 + (n + abs(hashtext(n || ' ' || step)::bigint) % {GUILDS - 1}) % {GUILDS} as other
        from generate_series(1, {GUILDS}) n, generate_series(1, 10) step""")
    crowded = play("100,000 treaties", token, 2)
    assert len(crowded["attackers"]) + len(crowded["defenders"]) > GUILDS // 2
    play_while_busy()

    replace_treaties(
        f"select 'pact' as kind, n as one, n + 1 as other from generate_series(2, {GUILDS - 1}) n")
    assert play("one chain", token, 2)["defenders"] == list(range(2, GUILDS + 1))


server = subprocess.Popen([os.environ["PROGRAM"]], env={**os.environ, "ADMIN_TOKEN": GAME_TOKEN})
try:
    main()
finally:
    server.terminate()
    server.wait()
