#!/usr/bin/env python3
"""Stops the built server while one member's job is behind another's slow ones."""
from client import HEADER, Member, start

SLOW = HEADER + "".join(f"a,{k},0,10,DITCH{k} ST\nb,{k + 10_000},10000,10,DITCH{k} END\n" for k in range(1_100))
WALL = HEADER + """1,0,0,12,WALL1 ST
2,100,0,12,WALL1 END
3,10,0,10,TOE1 ST
4,90,0,10,TOE1 END
5,50,20,12,GS
6,50,-20,10,GS
"""


def anns_ready():
    return sum(job["status"] == "ready" for job in ann.get("/jobs")["jobs"])


server = start()
try:
    ann, bob = Member("ann"), Member("bob")
    anns, bobs = [ann.new_job() for _ in range(12)], bob.new_job()
    for job in anns:
        ann.upload(job, SLOW)

    for stop in ["terminate", "kill"]:
        bob.upload(bobs, WALL)
        getattr(server, stop)()
        server.wait(30)
        server = start()
        before = anns_ready()
        assert before <= 7, "this test needs slower jobs"
        bob.wait_for(bobs, "ready")
        assert anns_ready() - before < 4, stop

    for job in anns:
        ann.wait_for(job, "ready")
finally:
    server.kill()
