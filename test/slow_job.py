#!/usr/bin/env python3
"""Whatever is done to one slow job, it mustn't keep another member's job waiting."""
import time

from client import HEADER, Member, start

QUICK = HEADER + "1,0,0,0,GS\n2,9,0,0,GS\n3,0,9,5,GS"

# Long, slanting strings side by side, which take a regeneration all of its two minutes.
SLOW = HEADER + "".join(f"1,{at},0,0,TOB1 ST\n2,{at + 50_000},50000,0,TOB1 END\n" for at in range(5_000))


def upload(member, job, file):
    member.upload(job, file)
    time.sleep(0.5)  # so that a worker has begun on it


def expect_a_free_worker():
    job = bo.new_job()
    upload(bo, job, QUICK)
    bo.wait_for(job, "ready", seconds=30)


server = start()
try:
    ann, bo = Member("ann"), Member("bo")
    slow = ann.new_job()
    upload(ann, slow, SLOW)
    assert ann.call("PATCH", slow, {"interval": 1})[0] == 200
    expect_a_free_worker()

    upload(ann, slow, SLOW)
    expect_a_free_worker()
    assert ann.get(slow)["status"] == "pending", "this test needs a slower job"

    assert ann.call("DELETE", slow)[0] == 204
    upload(ann, ann.new_job(), SLOW)
    expect_a_free_worker()
finally:
    server.kill()
