"""What the scripts that run the built server have in common."""
import json
import os
import subprocess
import time
import urllib.error
import urllib.request
from collections import namedtuple
from contextlib import contextmanager

GAME_TOKEN = "the-game-token-for-this-script"


# ## Sending a request
# A request is a method, a path, and optionally a token and a body.

def port_of(copy):
    return int(os.environ["PORT"]) + copy


def send_for_bytes(method, path, token=None, body=None, copy=0):
    headers = {"content-type": "application/json"}
    if token:
        headers["authorization"] = f"Bearer {token}"
    data = None if body is None else json.dumps(body).encode()
    url = f"http://127.0.0.1:{port_of(copy)}{path}"
    try:
        reply = urllib.request.urlopen(urllib.request.Request(url, data, headers, method=method), timeout=330)
    except urllib.error.HTTPError as refusal:
        reply = refusal
    with reply:
        return reply.status, reply.read()


def send(*request, copy=0):
    """Returns the reply's status and its JSON."""
    status, body = send_for_bytes(*request, copy=copy)
    return status, json.loads(body or "null")


def call(*request, copy=0):
    status, reply = send(*request, copy=copy)
    assert status < 300, (request[:2], status, reply)
    return reply


def timed(label, *request):
    began = time.monotonic()
    reply = call(*request)
    print(f"{label}: {time.monotonic() - began:.2f} s")
    return reply


# ## Requests
# These only make one, as in `send(*proposal(...))`, for a script that times it or may be refused.

Guild = namedtuple("Guild", "id token")


def registration(name, members=20):
    return "POST", "/guilds", GAME_TOKEN, {"name": name, "members": members}


def proposal(by, kind, recipient_id, is_secret=False):
    return "POST", "/treaties", by.token, {"kind": kind, "recipient_id": recipient_id, "is_secret": is_secret}


def signing(by, treaty_id):
    return "POST", f"/treaties/{treaty_id}/sign", by.token


def renunciation(by, treaty_id):
    return "POST", f"/treaties/{treaty_id}/renounce", by.token


def preview(by, defender_id):
    return "GET", f"/preview?defender_id={defender_id}", by.token


def declaration(by, defender_id):
    return "POST", "/feuds", by.token, {"defender_id": defender_id}


# ## Steps that have to succeed

def new_leader(guild_id):
    """The guild gets a new token, so any earlier leader is ousted."""
    return Guild(guild_id, call("POST", f"/guilds/{guild_id}/token", GAME_TOKEN)["token"])


def register(name, members=20):
    return new_leader(call(*registration(name, members))["id"])


def propose(by, kind, to, is_secret=False):
    """Returns the proposal's id."""
    return call(*proposal(by, kind, to.id, is_secret))["id"]


def agree(by, kind, to, is_secret=False):
    """Proposes a treaty, has it signed, and returns its id."""
    return call(*signing(to, propose(by, kind, to, is_secret)))["id"]


def sides_in(feud):
    return feud["attackers"], feud["defenders"]


def preview_and_declare(label, attacker, defender_id):
    """Times both, which have to agree. Returns the feud and its chronicle."""
    foreseen = timed(f"{label}, preview", *preview(attacker, defender_id))
    feud = timed(f"{label}, declaration", *declaration(attacker, defender_id))
    assert sides_in(feud) == sides_in(foreseen)
    entries = read_chronicle(feud)
    assert entries == foreseen["chronicle"]
    return feud, entries


def read_chronicle(feud):
    path = f"/feuds/{feud['id']}/chronicle"
    page = call("GET", path)
    entries = page["items"]
    while page.get("next"):
        page = call("GET", f"{path}?after={page['next']}")
        entries += page["items"]
    return entries


def end_feuds():
    while feuds := call("GET", "/feuds?status=open")["items"]:
        for feud in feuds:
            call("POST", f"/feuds/{feud['id']}/end", GAME_TOKEN, {"winner": None})


# ## Filling the database directly

def run_sql(statement):
    command = ["psql", os.environ["DATABASE_URL"], "-qAtv", "ON_ERROR_STOP=1", "-c", statement]
    return subprocess.run(command, check=True, stdout=subprocess.PIPE, text=True).stdout.strip()


def add_guilds(count):
    run_sql(f"""
        insert into guild (name, name_key, members)
        select lpad(n::text, 60, 'x'), n, n from generate_series(1, {count}) n""")


def replace_treaties(pairs):
    """`pairs` is a query for each new treaty's kind and its two guilds."""
    run_sql(f"""
        update treaty set status = 'renounced' where status = 'active';
        insert into treaty
          (id, kind, proposer_id, recipient_id, is_secret, status, signed_at, seniority)
        select md5(seniority::text), kind, one, other, false, 'active', now(), seniority
        from (select *, nextval('treaty_seniority') as seniority from ({pairs}) pairs) numbered
        on conflict do nothing;
        analyze guild, treaty""")


def crowd(guilds, each):
    """Has each guild propose so many treaties, of all kinds, to scattered others who sign them."""
    replace_treaties(f"""
        select (array['pact', 'pact', 'pact', 'oath', 'neutrality'])[1 + step % 5] as kind,
          n as one, 1 + (n + abs(hashtext(n || ' ' || step)::bigint) % {guilds - 1}) % {guilds} as other
        from generate_series(1, {guilds}) n, generate_series(1, {each}) step""")


def open_feuds(sides):
    """`sides` is a query for each feud's attackers and defenders. A chronicle gets its first two entries."""
    run_sql(f"""
        with opened as (
          insert into feud (attacker_id, defender_id, status, attackers, defenders)
          select attackers[1], defenders[1], 'open', attackers, defenders from ({sides}) sides
          returning id, attacker_id, defender_id)
        insert into chronicle_entry (feud_id, position, round, guild_id, deed, side, partner_id, text)
        select id, 0, 0, attacker_id, 'declared', 'attackers', defender_id, '' from opened
        union all select id, 1, 0, defender_id, 'was_attacked', 'defenders', attacker_id, '' from opened;
        analyze feud, chronicle_entry""")


def add_outsiders_feuds(guilds, count):
    """So many outsiders have each drawn all of the first guilds into a feud, even ids against odd."""
    open_feuds(f"""
        select n || array(select generate_series(2, {guilds}, 2)) as attackers,
          array(select generate_series(1, {guilds}, 2)) as defenders
        from generate_series({guilds + 1}, {guilds + count}) n""")


# ## The server

def peak_megabytes(process):
    with open(f"/proc/{process.pid}/status") as status:
        return next(int(line.split()[1]) // 1024 for line in status if line.startswith("VmHWM"))


def wait_until_up(copy):
    for _ in range(300):
        try:
            return call("GET", "/guilds", copy=copy)
        except OSError:
            time.sleep(0.1)
    raise SystemExit("the server didn't start")


@contextmanager
def server(copy=0):
    settings = {**os.environ, "ADMIN_TOKEN": GAME_TOKEN, "PORT": str(port_of(copy))}
    process = subprocess.Popen([os.environ["PROGRAM"]], env=settings)
    try:
        wait_until_up(copy)
        yield process
    finally:
        process.terminate()
        process.wait()
