#!/usr/bin/env python3
"""Anyone may read treaties, feuds and records at any rate, so a read mustn't search rows that it won't
show or count."""
import time

from harness import add_guilds, call, new_leader, open_feuds, run_sql, server

MANY = 20_000
MOST_ROWS = 2000

# Postgres plans a statement differently once it has seen it five times.
REPEATS = 8

too_dear = []


def add_treaties(status, is_secret, step):
    """Gives each guild but the first one such treaty. They're newer than any that are there."""
    signing = "null, null" if status == "proposed" else "now(), nextval('treaty_seniority')"
    run_sql(f"""
        insert into treaty (id, kind, proposer_id, recipient_id, is_secret, status, signed_at, seniority)
        select md5(n || ' {step}'), 'pact', n, 2 + (n + {step}) % {MANY - 1}, {is_secret}, '{status}', {signing}
        from generate_series(2, {MANY}) n""")


def rows_read():
    """A session reports what it has read when it ends."""
    others = "backend_type = 'client backend' and datname = current_database() and pid <> pg_backend_pid()"
    while run_sql(f"select count(*) from pg_stat_activity where {others}") != "0":
        time.sleep(0.02)
    tables = "relname in ('treaty', 'feud', 'chronicle_entry')"
    return int(run_sql(f"""
        select (select sum(seq_tup_read) from pg_stat_user_tables where {tables})
          + (select sum(idx_tup_read) from pg_stat_user_indexes where {tables})"""))


def check_cost(path, token=None):
    """Notes the read if it's too dear, so that one run reports all that are."""
    before = rows_read()
    with server():
        for _ in range(REPEATS):
            call("GET", path, token)
    rows = (rows_read() - before) // REPEATS
    if rows > MOST_ROWS:
        too_dear.append(f"{path} as {'a leader' if token else 'anyone'}: {rows} rows")


def check_treaties(leader):
    add_treaties("proposed", False, 1)
    add_treaties("active", True, 2)
    add_treaties("active", False, 3)
    run_sql("analyze guild, treaty")
    for token in (None, leader):
        for guild in ("", 5):
            for status in ("", "proposed", "active", "renounced", "broken"):
                check_cost(f"/treaties?guild_id={guild}&status={status}", token)


def check_feuds():
    # Each guild declares a feud on the next. In the first, all the others stay out and break a treaty.
    run_sql(f"""
        insert into feud (attacker_id, defender_id) select n, n + 1 from generate_series(1, {MANY - 1}) n;
        insert into chronicle_entry (feud_id, position, round, guild_id, deed, side, partner_id, text)
        select id, 0, 0, attacker_id, 'declared', 'attackers', defender_id, '' from feud
        union all select id, 1, 0, defender_id, 'was_attacked', 'defenders', attacker_id, '' from feud
        union all select 1, n, 1, n, 'broke', null, 1, '' from generate_series(3, {MANY}) n;
        analyze feud, chronicle_entry""")
    for path in ("/feuds", "/feuds?guild_id=1", "/feuds?guild_id=5", "/feuds/1", "/feuds/1/chronicle"):
        check_cost(path)

    # First a few open feuds are newer than many that have ended, and then many are.
    for count in (3, MANY // 2):
        open_feuds(f"""
            select array[n] as attackers, array[n + 1] as defenders from generate_series(1, {count}) n
            where n not in (select attacker_id from feud where status = 'open')""")
        for guild in ("", 5):
            for status in ("open", "ended"):
                check_cost(f"/feuds?guild_id={guild}&status={status}")


def check_records(leader):
    # Each other guild has a proposal to guild 1, has renounced a treaty with it and broken another, and
    # has attacked it. None of that is on guild 1's record.
    run_sql(f"""
        insert into treaty
          (id, kind, proposer_id, recipient_id, is_secret, status, signed_at, seniority, renounced_by)
        select md5(n || status), 'pact', n, 1, false, status,
          case when status <> 'proposed' then now() end,
          case when status <> 'proposed' then nextval('treaty_seniority') end,
          case when status = 'renounced' then n end
        from generate_series(2, {MANY}) n, unnest(array['proposed', 'renounced', 'broken']) status;
        with saved as (
          insert into feud (attacker_id, defender_id) select n, 1 from generate_series(2, {MANY}) n
          returning id, attacker_id)
        insert into chronicle_entry (feud_id, position, round, guild_id, deed, side, partner_id, text)
        select id, 0, 0, attacker_id, 'declared', 'attackers', 1, '' from saved
        union all select id, 1, 0, 1, 'was_attacked', 'defenders', attacker_id, '' from saved
        union all select id, 2, 0, attacker_id, 'broke', 'attackers', 1, '' from saved;
        analyze treaty, feud, chronicle_entry""")
    for token in (None, leader):
        for guild in (1, 5):
            check_cost(f"/guilds/{guild}/record", token)


with server():
    add_guilds(MANY)
    leader = new_leader(1).token

# Each adds to the rows that those before it have left.
check_treaties(leader)
check_feuds()
check_records(leader)
assert not too_dear, "; ".join(too_dear)
