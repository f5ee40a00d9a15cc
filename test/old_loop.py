#!/usr/bin/env python3
"""Starts the built server on a job that was stored while CLS was still a bad code.

The archive is the data folder that commit 8635c26 wrote, without its files of reserved space. In it,
Ann's one job is ready at revision 1, from a day of a pond whose third shot is coded TOB1 CLS.
"""
import hashlib
import pathlib
import tarfile

from client import Member, start

with tarfile.open(pathlib.Path(__file__).parent / "stored/before_loops.tar.xz") as archive:
    archive.extractall()

# What that version answered, by the start of its SHA-256.
OLD_RESULTS = {"contours": "70b6822b1815fa0a", "breaklines": "f4a357152cc34500", "problems": "489ba952b02f3358"}

server = start()
try:
    ann = Member("ann", by="/login")
    [summary] = ann.get("/jobs")["jobs"]
    assert (summary["status"], summary["revision"]) == ("ready", 1), summary
    job = "/jobs/" + summary["id"]
    for name, digest in OLD_RESULTS.items():
        assert hashlib.sha256(ann.call("GET", f"{job}/{name}")[1]).hexdigest()[:16] == digest, name

    assert ann.call("PATCH", job, {"interval": 0.5})[0] == 200
    ann.wait_for(job, "ready")
    assert ann.get(f"{job}/problems") == {"revision": 2, "problems": []}
    [breakline] = ann.get(f"{job}/breaklines")["breaklines"]
    assert breakline["loop"] is True and [point["point"] for point in breakline["points"]] == ["1", "2", "3", "1"]
finally:
    server.kill()
