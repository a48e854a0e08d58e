#!/usr/bin/env python3
"""Times the advice for million-object heaps that are hard to pack, and replans the largest file in
bursts, up to the team's quota.

It takes a few minutes. Run it after `stet build`, as `slow/hard_advice.py tmp/main`.
"""
import concurrent.futures, http.client, json, os, random, socket, subprocess, sys, tempfile, time

OBJECTS = 1_000_000
MAX_AGE = 5_000
MAX_SNAPSHOT_BYTES = 128 << 20

with socket.create_server(("127.0.0.1", 0)) as unused:
    PORT = unused.getsockname()[1]

headers = {}


def send(method, path, body=None):
    connection = http.client.HTTPConnection("127.0.0.1", PORT, timeout=120)
    kind = {"content-type": "application/json"} if isinstance(body, dict) else {}
    connection.request(method, path, json.dumps(body) if kind else body, {**headers, **kind})
    reply = connection.getresponse()
    return reply.status, json.loads(reply.read() or "null")


def call(method, path, body=None):
    status, value = send(method, path, body)
    assert status < 300, (method, path, status, value)
    return value


def create_plans():
    return f"/teams/{call('POST', '/teams', {'name': 'runtime'})['id']}/plans"


def answer(plans, path, snapshot=None, seconds=60):
    """Returns the finished plan that's asked for at `path`."""
    start = time.monotonic()
    plan = f"{plans}/{call('POST', plans + path, snapshot)['id']}"
    while (shown := call("GET", plan))["status"] == "planning":
        assert time.monotonic() - start < seconds, f"no answer for {path} in {seconds} s"
        time.sleep(0.1)
    print(f"{time.monotonic() - start:4.1f} s: {path.split('?')[1]} is {shown['status']}", flush=True)
    return shown


def as_csv(rows, gap):
    lines, end = ["start,end,tag,age"], 0
    for size, tag, age in rows:
        lines.append(f"{end + gap},{end + gap + size},{tag},{age}")
        end += gap + size
    return "\n".join(lines).encode()


def without_small_objects(rng):
    return as_csv(((2**32 + rng.getrandbits(32), 1, rng.randrange(2_500)) for _ in range(OBJECTS)), gap=16)


def full_of_clashes(rng):
    waiting = lambda: (2**24 + rng.getrandbits(28), rng.randrange(2_500))
    urgent = lambda: (2**28 + rng.getrandbits(28), MAX_AGE - 2)
    rows = (urgent() if i % 3 == 1 else waiting() for i in range(OBJECTS))
    return as_csv(((size, 1 + i // 3 % 15, age) for i, (size, age) in enumerate(rows)), gap=0)


def with_a_few_huge(rng):
    """Only a search rules out its low budgets, so the floor is asked for twice."""
    huge = [(2**38 + rng.getrandbits(38), 4 + i % 2, MAX_AGE - 5) for i in range(17)]
    small = ((1 + rng.randrange(64), 1 + rng.randrange(3), rng.randrange(2_500)) for _ in range(OBJECTS - 17))
    return as_csv([*huge, *small], gap=0)


def check_advice(snapshot):
    plans = create_plans()
    least = answer(plans, f"?budget_bytes=least&max_age={MAX_AGE}", snapshot)
    floor, peak = least["plan"]["floor_bytes"], least["plan"]["peak_bytes"]
    assert floor < peak, "the heap isn't hard"

    # The floor itself is the slowest budget, since nothing rules it out.
    tight = answer(plans, f"/{least['id']}/replan?budget_bytes={floor}")
    advice = tight["report"]["would_work"]
    assert advice["budget_bytes"] == peak and advice["floor_bytes"] >= floor
    for name in ("budget_bytes", "max_age"):
        assert answer(plans, f"/{tight['id']}/replan?{name}={advice[name]}")["status"] == "planned"


def check_hard_heaps(pool):
    snapshots = [make(random.Random(1)) for make in (without_small_objects, full_of_clashes)]
    checks, others = [pool.submit(check_advice, snapshot) for snapshot in snapshots], create_plans()
    for budget in range(8, 1_000):
        answer(others, f"?budget_bytes={budget}&max_age=1", b"start,end,tag,age\n0,8,1,0\n", seconds=5)
        if not concurrent.futures.wait(checks, timeout=5).not_done:
            break
    for check in checks:
        check.result()
    check_advice(with_a_few_huge(random.Random(3)))


def check_bursts(pool):
    plans, snapshot = create_plans(), b"start,end,tag,age\n0,8,1,0\n".ljust(MAX_SNAPSHOT_BYTES, b"\n")
    first = f"{plans}/{answer(plans, '?budget_bytes=8&max_age=1', snapshot)['id']}"
    replan = lambda max_age: send("POST", f"{first}/replan?max_age={max_age}")[0]
    assert list(pool.map(replan, [1] * 20)) == [202] * 20

    # Replans share the file, so only the ninth upload is over the team's 1 GiB.
    assert list(pool.map(replan, range(2, 22))) == [202] * 20
    upload = lambda max_age: send("POST", f"{plans}?budget_bytes=9&max_age={max_age}", snapshot)[0]
    assert [upload(max_age) for max_age in range(1, 9)] == [202] * 7 + [403]
    assert replan(22) == 202

    call("DELETE", first)
    assert list(pool.map(replan, [1] * 8)) == [404] * 8


with tempfile.TemporaryDirectory() as data:
    settings = {**os.environ, "PORT": str(PORT), "DATA": data, "STET_MEMORY": "3G"}
    server = subprocess.Popen([sys.argv[1]], env=settings, stdout=subprocess.PIPE, stderr=subprocess.DEVNULL)
    try:
        assert server.stdout.readline(), "the server didn't start"
        headers["authorization"] = "Bearer " + call("POST", "/join", {"name": "ann", "password": "a long password"})["token"]
        with concurrent.futures.ThreadPoolExecutor(20) as pool:
            check_hard_heaps(pool)
            check_bursts(pool)
    finally:
        server.kill()
        server.wait()
