#!/usr/bin/env python3
"""Audits large backups with the built program, $PROGRAM. An argument multiplies their sizes."""
import os
import shutil
import time

from harness import (
    MIB, SCALE, back_up, checkpoint, finish, moment, rng, start, watch_scratch, write_catalog,
    write_piece)


def test_audit_of_long_chain():
    """With room for just one copy, no mix of pieces may cost a restore for each log."""
    count = 5000 * SCALE
    database = back_up("audit", "db", 1024, count, 1)
    logs = database["pieces"][1:]

    def read(log):
        with open("audit/" + log["file"], "rb") as file:
            return file.read()

    def variant(log, suffix, contents, **fields):
        return write_piece("audit", contents, dict(log, file=log["file"] + suffix, **fields))

    def edits(log):
        return read(log).split(b"\n", 1)[1]

    mirrors = [variant(log, "-mirror", read(log)) for log in logs]
    patchy = [variant(log, "-patchy", read(log)) for log in logs if rng.random() < 0.7]
    wrong = [variant(log, "-wrong", read(log) + b"resize 1\n") for log in logs]
    pairs = list(zip(logs, logs[1:]))
    overlaps = [variant(b, "-overlap", read(a) + read(b), after=a["after"]) for a, b in pairs]
    partials = [variant(b, "-partial", edits(a) + edits(b), after=a["after"], kind="partial")
                for a, b in pairs]

    write_catalog("audit", [database])
    began = time.monotonic()
    finish(start("audit", 1024), 0)
    one_restore = time.monotonic() - began
    for damaged, sound in (([], mirrors), (wrong, patchy + partials + overlaps + mirrors)):
        write_catalog("audit", [dict(database, pieces=damaged + sound + database["pieces"])])
        began = time.monotonic()
        group = finish(start("audit", 1024, options=["--audit"]), 3 if damaged else 0)
        took = time.monotonic() - began
        print(f"audited in {took:.1f} s")
        assert took < 5 + 100 * one_restore, (one_restore, took)
        assert group["moments"] == [
            {"from": moment(0), "to": moment(count), "count": count + 1, "lost_for": []}]
        report = group["databases"][0]
        assert [piece["file"] for piece in report["damaged"]] == sorted(
            piece["file"] for piece in damaged)
        assert report["untried"] == []


def back_up_busy(name, size, outlines):
    """Backs up a database that's wholly overwritten by each change."""
    database = back_up("busy", name, size, 0, 1)
    states = {n: bytes([n]) * size for n in range(1, outlines[-1][2] + 1)}
    database["checkpoints"] += [checkpoint(n, n, state) for n, state in states.items()]

    def edit(change):
        return b"write 0 %d\n%s\n" % (size, states[change])

    for kind, after, through in outlines:
        contents = edit(through) if kind == "partial" else b"".join(
            b"change %d\n" % n + edit(n) for n in range(after + 1, through + 1))
        database["pieces"].append(write_piece("busy", contents, dict(
            kind=kind, file=f"{name}/{kind}-{through}", after=after, through=through,
            peak_bytes=size)))
    return database


def bytes_read():
    """This counts the children that have ended, and unlike a time, is the same on any machine."""
    with open("/proc/self/io") as counts:
        return int(counts.readline().split()[1])


def audit_within(folder, space):
    """Expects a clean audit, and returns the most scratch files that it had at once."""
    process = start(folder, space, options=["--audit"])
    most_at_once = watch_scratch(process, space)
    finish(process, 0)
    return most_at_once


def test_audits_share_room_for_spares():
    size, overlaps = 17 * MIB, [("log", 0, 2), ("log", 1, 3)]
    databases = [back_up_busy(f"db{n}", size, overlaps) for n in range(3)]
    write_catalog("busy", databases)
    assert audit_within("busy", 3 * size) == 3
    write_catalog("busy", databases[:1])
    assert audit_within("busy", 3 * size - 1) == 1
    shutil.rmtree("busy")


def test_audit_of_busy_database():
    """Each change overwrites more than an audit keeps in memory, and there's room for 3 copies."""
    size, count = 17 * MIB, 16
    overlaps = [("log", max(n - 3, 0), n) for n in range(2, count + 1, 2)]
    partials = [outline for n in range(1, count + 1)
                for outline in (("log", n - 1, n), ("partial", (n - 1) // 4 * 4, n))]
    for outlines in (overlaps, partials):
        database, costs = back_up_busy("db", size, outlines), []
        for last in (count // 2, count):
            write_catalog("busy", [dict(
                database, checkpoints=database["checkpoints"][:last + 1],
                pieces=[piece for piece in database["pieces"] if piece["through"] <= last])])
            before = bytes_read()
            audit_within("busy", 3 * size)
            costs.append(bytes_read() - before)
        assert costs[1] < 2.3 * costs[0], costs
        shutil.rmtree("busy")


test_audit_of_long_chain()
if os.path.exists("/proc/self/io"):
    test_audit_of_busy_database()
    test_audits_share_room_for_spares()
