#!/usr/bin/env python3
"""Races two copies of the built server, which have only the database to keep them in step."""
import time
from concurrent.futures import ThreadPoolExecutor

from harness import (add_guilds, call, declaration, end_feuds, new_leader, proposal, propose, renunciation,
                     replace_treaties, run_sql, send, server, signing)

GUILDS = 2000


def send_together(requests):
    """Sends all the requests at the same time, every other one to each copy."""
    with ThreadPoolExecutor(len(requests)) as pool:
        jobs = [pool.submit(send, *request, copy=at % 2) for at, request in enumerate(requests)]
        return [job.result() for job in jobs]


def race_for_the_last_feud(guild):
    run_sql(f"insert into feud (attacker_id, defender_id) select {guild}, 1 from generate_series(1, 49)")
    replies = send_together([declaration(new_leader(guild), 1)] * 4)
    assert sorted(status for status, _ in replies) == [201, 429, 429, 429], replies


def race_for_the_last_treaty(guild):
    replace_treaties(f"select 'pact' as kind, {guild} as one, n as other from generate_series(101, 299) n")
    leader = new_leader(guild)
    offer = propose(new_leader(1), "neutrality", leader)
    replies = send_together(
        [signing(leader, offer)] + [proposal(leader, "neutrality", other) for other in (101, 102, 103)])
    assert sorted(reply.get("code", "") for _, reply in replies) == [""] + ["too_many_treaties"] * 3, replies


def pacts_with_both_sides():
    """A feud between guilds 1 and 2 breaks each other guild's pact with 1. Returns guild 3's."""
    end_feuds()
    replace_treaties(f"""
        select 'pact' as kind, n as one, side as other
        from generate_series(3, {GUILDS}) n, generate_series(1, 2) side order by side desc""")
    return run_sql("select id from treaty where status = 'active' and proposer_id = 3 and recipient_id = 1")


def times_broken(treaty):
    return int(run_sql(f"select count(*) from chronicle_entry where deed = 'broke' and treaty_id = '{treaty}'"))


def race_two_feuds():
    """In each feud, neutrality with its attacker keeps all the others from their pacts with guild 1."""
    end_feuds()
    replace_treaties(f"""
        select case other when 1 then 'pact' else 'neutrality' end as kind, n as one, other
        from generate_series(4, {GUILDS}) n, generate_series(1, 3) other""")
    pact = run_sql("select id from treaty where status = 'active' and proposer_id = 4 and recipient_id = 1")
    replies = send_together([declaration(new_leader(by), 1) for by in (2, 3)])
    assert [status for status, _ in replies] == [201, 201] and times_broken(pact) == 1


def outcomes(replies):
    return sorted((status, reply.get("code")) for status, reply in replies)


def race_to_declare_and_to_surrender(rivals, third):
    leaders = [new_leader(guild) for guild in rivals]
    replies = send_together([declaration(leaders[at], rivals[1 - at]) for at in (0, 1)])
    assert outcomes(replies) == [(201, None), (409, "already_in_feud")], replies
    path = next(f"/feuds/{reply['id']}" for status, reply in replies if status == 201)

    replies = send_together([("POST", f"{path}/surrender", leader.token) for leader in leaders])
    assert outcomes(replies) == [(200, None), (409, "feud_ended")], replies
    loser = [status for status, _ in replies].index(200)
    feud = call("GET", path)
    assert feud == replies[loser][1] and feud[feud["winner"]] == [rivals[1 - loser]]
    assert send(*declaration(leaders[loser], third))[1]["code"] == "recently_surrendered"
    call(*declaration(leaders[1 - loser], third))


def renounce_during_a_feud(delay):
    pact, leader = pacts_with_both_sides(), new_leader(3)
    with ThreadPoolExecutor(1) as pool:
        feud = pool.submit(call, *declaration(new_leader(1), 2))
        time.sleep(delay)
        status, _ = send(*renunciation(leader, pact), copy=1)
        feud.result()
    ending = (status, call("GET", f"/treaties/{pact}")["status"], times_broken(pact))
    assert ending in [(200, "renounced", 0), (409, "broken", 1)], ending


def sign_while_declaring():
    """Guild 1's signing waits for its own declaration, and guild 4's, which is sent later, doesn't."""
    pacts_with_both_sides()
    one, four, five = map(new_leader, (1, 4, 5))
    offers = [propose(five, "neutrality", recipient) for recipient in (one, four)]
    with ThreadPoolExecutor(3) as pool:
        jobs = []
        for copy, request in [(0, declaration(one, 2)), (1, signing(one, offers[0])), (1, signing(four, offers[1]))]:
            jobs.append(pool.submit(call, *request, copy=copy))
            time.sleep(0.02)
        for job in jobs:
            job.result()

    # The times that players see have to agree with the ages that a feud goes by.
    in_order = f"select id from treaty where id in {tuple(offers)} order by"
    assert run_sql(f"{in_order} signed_at") == run_sql(f"{in_order} seniority")


with server(0), server(1):
    add_guilds(GUILDS)
    for guild in range(30, 90, 3):
        race_to_declare_and_to_surrender((guild, guild + 1), guild + 2)
    for guild in range(10, 20):
        race_for_the_last_feud(guild)
        race_for_the_last_treaty(guild)
    for delay in (0, 0.02, 0.05, 0.1):
        race_two_feuds()
        renounce_during_a_feud(delay)
    sign_while_declaring()
