#!/usr/bin/env python3
"""Runs large jobs that each have one very long side through the built server."""
import math

from client import Member, point_file, start, string_code


def string(line, shots, last="END"):
    return [
        f"{line}-{at},{x:.3f},{y:.3f},{z:.3f},{string_code(line, at, len(shots), last)}"
        for at, (x, y, z) in enumerate(shots)
    ]


def ground(shots):
    return [f"{at},{x:.3f},{y:.3f},{z:.3f},GS" for at, (x, y, z) in enumerate(shots)]


def road_beside_wall():
    rows = []
    for k in range(5):
        rows += string(f"BRK{k}", [(i - 3 * k, i + 3 * k, 10 + 0.3 * k) for i in range(39_000)])
    return rows + ["w1,20,-20,10,WALL1 ST", "w2,39020,38980,10,WALL1 END"]


def arc(radius, elevation):
    return [(radius * math.cos(i / 100_000), radius * math.sin(i / 100_000), elevation) for i in range(100_000)]


def wall_between_curves():
    """The wall cuts through the edges between two rows of shots, which bend away from it."""
    shots = [(i, side * (3 + (i - 45_000) ** 2 / 1e6), 10) for side in [-1, 1] for i in range(90_000)]
    return ground(shots) + string("WALL1", [(-50_000, 0, 10), (140_000, 0, 10)])


def breaklines(rows):
    ann.upload_and_wait(job, point_file(rows))
    assert ann.get(f"{job}/problems")["problems"] == []
    return [(line["line"], len(line["points"]), "loop" in line) for line in ann.get(f"{job}/breaklines")["breaklines"]]


server = start()
try:
    ann = Member("ann")
    job = ann.new_job()
    assert breaklines(road_beside_wall()) == [(f"BRK{k}", 39_000, False) for k in range(5)] + [("WALL1", 2, False)]
    assert breaklines(string("TOB1", arc(2000, 10), "CLS") + ground(arc(2005, 12))) == [("TOB1", 100_001, True)]
    assert breaklines(wall_between_curves()) == [("WALL1", 2, False)]
finally:
    server.kill()
