#!/usr/bin/env python3
"""Deletes an account that's alone in many full teams, while someone else goes on saving.

It takes a few minutes. Run it after `stet build`, as `slow/delete_account.py tmp/main`.
"""
import concurrent.futures, os, subprocess, sys, time

sys.path.insert(0, os.path.join(os.path.dirname(__file__), "..", "test"))
from service import PASSWORD, Server

TEAMS = 20
PLANS_PER_TEAM = 5_000


def create_full_team(client):
    team = client.create_team()
    for budget in range(1, PLANS_PER_TEAM + 1):
        plan = client.upload(team, "start,end,tag,age\n0,1,1,0\n", budget, max_age=1)
    client.finished(plan, seconds=3_600)
    return team


def seconds_for(action):
    start = time.monotonic()
    action()
    return time.monotonic() - start


def has_snapshots(folder):
    # The server keeps one file of its own there.
    return sum(len(names) for _, _, names in os.walk(folder)) > 1


with Server(sys.argv[1], log=subprocess.DEVNULL) as server:
    ann = server.sign_up("ann")
    with concurrent.futures.ThreadPoolExecutor(TEAMS) as pool:
        teams = list(pool.map(create_full_team, [ann] * TEAMS))

    bo = server.sign_up("bo")
    one_team = seconds_for(lambda: ann.call("DELETE", teams[0]))
    ann.call("DELETE", "/me", {"password": PASSWORD})

    longest, deadline = 0, time.monotonic() + 180
    while has_snapshots(f"{server.data}/blobs"):
        assert time.monotonic() < deadline, "the account's snapshots weren't deleted"
        for _ in range(100):
            longest = max(longest, seconds_for(lambda: bo.call("DELETE", bo.create_team())))

    print(f"deleting one team took {one_team:.2f} s, and Bo waited {longest:.2f} s at most")
    assert longest < 8 * one_team, "Bo waited for many teams to be deleted"
