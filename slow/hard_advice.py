#!/usr/bin/env python3
"""Times the advice for million-object heaps that are hard to pack, and replans the largest file in
bursts, up to the team's quota.

It takes a few minutes. Run it after `stet build`, as `slow/hard_advice.py tmp/main`.
"""
import concurrent.futures, os, random, subprocess, sys, time

sys.path.insert(0, os.path.join(os.path.dirname(__file__), "..", "test"))
from service import MAX_OBJECTS, MAX_SNAPSHOT_BYTES, Server

MAX_AGE = 5_000
ONE_OBJECT = b"start,end,tag,age\n0,8,1,0\n"


def answer(client, ask, seconds=60):
    """Returns the path of the plan that `ask` asks for, and that plan once it's finished."""
    start = time.monotonic()
    plan = ask()
    shown = client.finished(plan, seconds - (time.monotonic() - start))
    goal = f"budget_bytes={shown.get('budget_bytes', 'least')}&max_age={shown['max_age']}"
    print(f"{time.monotonic() - start:4.1f} s: {goal} is {shown['status']}", flush=True)
    return plan, shown


def as_csv(rows, gap):
    lines, end = ["start,end,tag,age"], 0
    for size, tag, age in rows:
        lines.append(f"{end + gap},{end + gap + size},{tag},{age}")
        end += gap + size
    return "\n".join(lines).encode()


def without_small_objects(rng):
    return as_csv(((2**32 + rng.getrandbits(32), 1, rng.randrange(2_500)) for _ in range(MAX_OBJECTS)), gap=16)


def full_of_clashes(rng):
    waiting = lambda: (2**24 + rng.getrandbits(28), rng.randrange(2_500))
    urgent = lambda: (2**28 + rng.getrandbits(28), MAX_AGE - 2)
    rows = (urgent() if i % 3 == 1 else waiting() for i in range(MAX_OBJECTS))
    return as_csv(((size, 1 + i // 3 % 15, age) for i, (size, age) in enumerate(rows)), gap=0)


def with_a_few_huge(rng):
    """Only a search rules out its low budgets, so the floor is asked for twice."""
    huge = [(2**38 + rng.getrandbits(38), 4 + i % 2, MAX_AGE - 5) for i in range(17)]
    small = ((1 + rng.randrange(64), 1 + rng.randrange(3), rng.randrange(2_500)) for _ in range(MAX_OBJECTS - 17))
    return as_csv([*huge, *small], gap=0)


def check_advice(client, snapshot):
    team = client.create_team()
    least, shown = answer(client, lambda: client.upload(team, snapshot, "least", MAX_AGE))
    floor, peak = shown["plan"]["floor_bytes"], shown["plan"]["peak_bytes"]
    assert floor < peak, "the heap isn't hard"

    # The floor itself is the slowest budget, since nothing rules it out.
    tight, shown = answer(client, lambda: client.replan(least, f"budget_bytes={floor}"))
    advice = shown["report"]["would_work"]
    assert advice["budget_bytes"] == peak and advice["floor_bytes"] >= floor
    for name in ("budget_bytes", "max_age"):
        _, shown = answer(client, lambda: client.replan(tight, f"{name}={advice[name]}"))
        assert shown["status"] == "planned"


def check_hard_heaps(client, pool):
    snapshots = [make(random.Random(1)) for make in (without_small_objects, full_of_clashes)]
    checks, others = [pool.submit(check_advice, client, snapshot) for snapshot in snapshots], client.create_team()
    for budget in range(8, 1_000):
        answer(client, lambda: client.upload(others, ONE_OBJECT, budget, max_age=1), seconds=5)
        if not concurrent.futures.wait(checks, timeout=5).not_done:
            break
    for check in checks:
        check.result()
    check_advice(client, with_a_few_huge(random.Random(3)))


def check_bursts(client, pool):
    team, snapshot = client.create_team(), ONE_OBJECT.ljust(MAX_SNAPSHOT_BYTES, b"\n")
    first, _ = answer(client, lambda: client.upload(team, snapshot, 8, max_age=1))
    replan = lambda max_age: client.send("POST", f"{first}/replan?max_age={max_age}")[0]
    assert list(pool.map(replan, [1] * 20)) == [202] * 20

    # Replans share the file, so only the ninth upload is over the team's 1 GiB.
    assert list(pool.map(replan, range(2, 22))) == [202] * 20
    upload = lambda max_age: client.send("POST", f"{team}/plans?budget_bytes=9&max_age={max_age}", snapshot)[0]
    assert [upload(max_age) for max_age in range(1, 9)] == [202] * 7 + [403]
    assert replan(22) == 202

    client.call("DELETE", first)
    assert list(pool.map(replan, [1] * 8)) == [404] * 8


with Server(sys.argv[1], log=subprocess.DEVNULL, STET_MEMORY="3G") as server:
    ann = server.sign_up("ann")
    with concurrent.futures.ThreadPoolExecutor(20) as pool:
        check_hard_heaps(ann, pool)
        check_bursts(ann, pool)
