#!/usr/bin/env python3
"""Runs the largest snapshot through the built server, and checks the spreadsheet against the rules."""
import collections, csv, io, os, random

from service import MAX_OBJECTS, MAX_SNAPSHOT_BYTES, Server

MAX_AGE = 10_000


def sheet(client, path):
    rows = csv.reader(io.StringIO(client.fetch("GET", path).decode("utf-8-sig")))
    next(rows)
    return [tuple(int(cell, 0) for cell in row) for row in rows]


def make_heap():
    """Returns (start, end, tag, age) in order of address, with a few gaps, clashes and tags of 0."""
    rng, heap, end, tag = random.Random(1), [], 0xFFFF_8000_0000_0000, 1
    for i in range(MAX_OBJECTS):
        start = end + (64 if i % 10 == 0 else 0)
        end = start + 16 * (1 + rng.getrandbits(i % 9 + 1))
        if i % 50_000 != 1:
            tag = (tag + i % 14) % 15 + 1
        heap.append((start, end, 0 if i % 200_000 == 7 else tag, rng.getrandbits(12)))
    return heap


def as_largest_file(heap, pinned=frozenset()):
    lines = [f"{start:#x},{end:#x},{tag},{age},{int(start in pinned)}," for start, end, tag, age in heap]
    random.Random(2).shuffle(lines)
    text = "start,end,tag,age,pinned,note\n" + "".join(line.ljust(133, "x") + "\n" for line in lines)
    return text.ljust(MAX_SNAPSHOT_BYTES, "\n").encode()


def check_plan(heap, budget, rows, pinned=frozenset()):
    assert rows == sorted(rows) and len(rows) == len(heap) - len(pinned)
    spent, previous, by_address = collections.Counter(), None, iter(sorted(rows, key=lambda row: row[1]))
    for start, end, tag, age in heap:
        if start in pinned:
            row = (1, start, end, end - start, tag, tag)
        else:
            row = next(by_address)
            epoch, new_tag = row[0], row[5]
            assert row[1:5] == (start, end, end - start, tag)
            assert 1 <= new_tag <= 15 and new_tag != tag and (tag != 0 or epoch == 1)
            assert 1 <= epoch <= MAX_AGE - age
            spent[epoch] += end - start
        if previous and previous[2] == start:
            for after in (1, row[0], previous[0]):
                assert tag_after(previous, after) != tag_after(row, after)
        previous = row
    assert max(spent.values()) <= budget
    return max(spent.values())


def tag_after(row, epoch):
    return row[5] if epoch >= row[0] else row[4]


heap = make_heap()
snapshot = as_largest_file(heap)
total = sum(end - start for start, end, _, _ in heap)
budget = total // MAX_AGE * 2

with Server(os.environ["PROGRAM"]) as server:
    ann = server.sign_up("ann")
    red, blue = ann.create_team(), ann.create_team()
    tight = ann.upload(red, snapshot, (total - 1) // MAX_AGE, MAX_AGE)
    roomy = ann.upload(red, snapshot, budget, MAX_AGE)

    # Planning is cut short here, and has to begin again by itself.
    server.kill()
    server.start()

    # Another team doesn't wait behind it.
    assert ann.finished(ann.upload(blue, b"start,end,tag,age\n0,8,1,0\n", 8, MAX_AGE))["status"] == "planned"
    assert ann.call("GET", roomy)["status"] == "planning"

    summary = ann.finished(roomy)["plan"]
    rows = sheet(ann, roomy + "/retags.csv")
    assert summary["peak_bytes"] == check_plan(heap, budget, rows) <= total / MAX_AGE * 1.05
    assert sheet(ann, roomy + "/retags.csv?epoch=5000") == [row for row in rows if row[0] == 5000]
    assert len(ann.call("GET", roomy + "/retags?limit=10000")["retags"]) == 10_000
    assert ann.fetch("GET", roomy + "/snapshot.csv") == snapshot

    report = ann.finished(tight)["report"]
    assert (report["reason"], report["epoch"], report["total_bytes"]) == ("too_much_due", MAX_AGE, total)
    assert ann.fetch("GET", tight + "/report.csv").count(b"\n") == MAX_OBJECTS + 1

    # The advice works without another upload, and the least budget is the advised one.
    advice = report["would_work"]
    assert total / MAX_AGE <= advice["floor_bytes"] <= advice["budget_bytes"] <= advice["floor_bytes"] * 1.01
    advised = ann.replan(tight, f"budget_bytes={advice['budget_bytes']}")
    least = ann.replan(tight, "budget_bytes=least")
    assert ann.finished(advised)["status"] == "planned"
    assert ann.finished(least)["plan"]["peak_bytes"] == advice["budget_bytes"]
    assert check_plan(heap, advice["budget_bytes"], sheet(ann, least + "/retags.csv")) == advice["budget_bytes"]
    assert ann.fetch("GET", least + "/snapshot.csv") == snapshot

    # A third of the objects are pinned, and some of those clash with a neighbor.
    pinned = {start: end - start for start, end, tag, _ in heap[::3] if tag != 0}
    tight = ann.upload(blue, as_largest_file(heap, pinned), 1, MAX_AGE)
    advised = ann.finished(tight)["report"]["would_work"]["budget_bytes"]
    assert advised <= (total - sum(pinned.values())) / MAX_AGE * 1.01
    plan = ann.replan(tight, f"budget_bytes={advised}")
    summary = ann.finished(plan)["plan"]
    assert (summary["pinned_count"], summary["pinned_bytes"]) == (len(pinned), sum(pinned.values()))
    assert summary["peak_bytes"] == check_plan(heap, advised, sheet(ann, plan + "/retags.csv"), pinned)

    server.stop()
