#!/usr/bin/env python3
"""Fills a job with more codes than the server could read at once, though it's within every limit."""
import datetime

from client import HEADER, MAX_FILE_BYTES, Member, start

DAYS = 40

# Each byte that isn't UTF-8 is stored as three.
file = (HEADER + "1,0,0,0,").encode().ljust(MAX_FILE_BYTES, b"\xb0")

server = start(STET_MEMORY="3GiB")
try:
    ann = Member("ann")
    job = ann.new_job()
    for day in range(DAYS):
        ann.upload(job, file, datetime.date(2027, 1, 1) + datetime.timedelta(day))

    ann.wait_for(job, "failed", seconds=90)
    assert ann.get(job)["failure"] == "too_complex"

    reply = ann.call("DELETE", job)
    assert reply[0] == 204, reply
    assert ann.call("GET", job)[0] == 404
finally:
    server.kill()
