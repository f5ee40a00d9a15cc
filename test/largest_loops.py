#!/usr/bin/env python3
"""Runs the most loops that a job can hold, and the longest loop, through the built server."""
from client import MAX_POINTS, ROAD_CODES, Member, point_file, start, string_code


def ponds(last_code, copies_first):
    """Three shots around a lower one. There are as many as fit, even with a copy of each first row."""
    rows = []
    for at in range(MAX_POINTS // 5):
        x, y = at % 200 * 20, at // 200 * 20
        first = f"{at}a,{x},{y},12.5,EP1"
        rows += [f"{first} ST", f"{at}b,{x + 5},{y + 10},12.5,EP1", f"{at}c,{x + 10},{y},12.5,{last_code}"]
        rows += [f"{first} END"] * copies_first + [f"{at}d,{x + 5},{y + 1},11.5,NG"]
    return rows


def pairs(feature):
    """Loops of two shots, which are the shortest."""
    return [f"{at},{at % 500},{at // 500},0,{feature}1 {['ST', 'CLS'][at % 2]}" for at in range(MAX_POINTS)]


def comb():
    """One loop, which zigzags away from its first shot and closes by one long side."""
    northings = [0] + [1 + at % 2 for at in range(1, MAX_POINTS - 1)] + [0]
    return [f"{at},{at},{y},0,{string_code('EP1', at, MAX_POINTS, 'CLS')}" for at, y in enumerate(northings)]


def results(rows, *documents):
    ann.upload_and_wait(job, point_file(rows))
    assert ann.get(f"{job}/problems")["problems"] == []
    return [ann.get(f"{job}/{name}")[field] for name, field in documents]


def loops(lines):
    assert all(line["loop"] is True for line in lines)
    return [[int(point["point"]) for point in line["points"]] for line in lines]


CONTOURS, BREAKLINES, WIRES = ("contours", "contours"), ("breaklines", "breaklines"), ("off-ground", "lines")

server = start()
try:
    ann = Member("ann")
    job = ann.new_job()
    assert ann.call("PUT", f"{job}/codes", {"codes": ROAD_CODES})[0] == 200

    contours, breaklines = results(ponds("EP1", copies_first=True), CONTOURS, BREAKLINES)
    assert len(contours) == len(breaklines) == MAX_POINTS // 5
    expected = [contours, [line | {"loop": True} for line in breaklines]]
    assert results(ponds("EP1 CLS", copies_first=False), CONTOURS, BREAKLINES) == expected

    firsts = range(0, MAX_POINTS, 2)
    assert loops(*results(pairs("EP"), BREAKLINES)) == [[at, at + 1, at] for at in firsts]
    assert loops(*results(comb(), BREAKLINES)) == [[*range(MAX_POINTS), 0]]

    # A job needs some ground, or it has a problem.
    ground = ["a,0,0,0,NG", "b,9,0,0,NG", "c,0,9,0,NG", "d,9,9,0,NG"]
    assert loops(*results(pairs("WIRE")[:-4] + ground, WIRES)) == [[at, at + 1] for at in firsts[:-2]]
finally:
    server.kill()
