#!/usr/bin/env python3
"""Starts the built server on a job that was stored while CLS was still a bad code.

The archive is the data folder that commit 8635c26 wrote, without its files of reserved space. In it,
Ann's one job is ready at revision 1, from a day of a pond whose third shot is coded TOB1 CLS.
"""
from client import Member, start
from stored_job import unchanged_job, unpack

OLD_RESULTS = {"contours": "70b6822b1815fa0a", "breaklines": "f4a357152cc34500", "problems": "489ba952b02f3358"}

unpack("before_loops.tar.xz")
server = start()
try:
    ann = Member("ann", by="/login")
    job = unchanged_job(ann, OLD_RESULTS)

    assert ann.call("PATCH", job, {"interval": 0.5})[0] == 200
    ann.wait_for(job, "ready")
    assert ann.get(f"{job}/problems") == {"revision": 2, "problems": []}
    [breakline] = ann.get(f"{job}/breaklines")["breaklines"]
    assert breakline["loop"] is True and [point["point"] for point in breakline["points"]] == ["1", "2", "3", "1"]
finally:
    server.kill()
