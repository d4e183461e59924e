#!/usr/bin/env python3
"""Drills large backups with the built program, $PROGRAM. An argument multiplies their sizes."""
import contextlib
import glob
import itertools
import json
import os
import shutil
import signal
import time

from harness import (
    MIB, SCALE, back_up, finish, moment, scratch_files, start, watch_scratch, write_catalog)


def test_large_databases():
    size = 32 * MIB * SCALE
    write_catalog("large", [back_up("large", f"db{n}", size, 3, 10_000) for n in range(6)])
    with open("large/db4/log-3", "r+b") as log:
        log.write(b"C")

    # The space or the workers allow two of the six.
    limits = ((2 * size, 6, False), (2 * size, 6, True), (6 * size, 2, False))
    for (space, jobs, is_starved), options in itertools.product(limits, ([], ["--audit"])):
        process = start("large", space, is_starved, jobs, options)
        most_at_once = watch_scratch(process, 2 * size)
        assert finish(process, 3)["recovered"] == moment(2)
        assert most_at_once == 2 or not os.path.exists("/proc/self/fd"), most_at_once

    # A drill that's killed in the middle of a restore leaves no data behind.
    process = start("large", size)
    while process.poll() is None and not any(scratch_files(process).values()):
        time.sleep(0.001)
    process.kill()
    process.wait()
    assert all(entry.stat().st_size == 0 for entry in os.scandir("scratch"))
    shutil.rmtree("scratch")


def has_open(process, file):
    for descriptor in glob.glob(f"/proc/{process.pid}/fd/*"):
        with contextlib.suppress(OSError):  # It was closed meanwhile.
            if os.readlink(descriptor).endswith(file):
                return True
    return False


def pause_in_restore(folder, size):
    """Returns a drill that's paused in the first half of restoring its full copy."""
    for _ in range(20):
        process = start(folder, size)
        while process.poll() is None and not any(scratch_files(process).values()):
            pass
        process.send_signal(signal.SIGSTOP)
        time.sleep(0.05)
        if has_open(process, "/full-0") and sum(scratch_files(process).values()) < size / 2:
            return process
        process.kill()
        process.wait()
    raise AssertionError("every pause came too late")


def test_change_during_restore():
    size, file = 64 * MIB * SCALE, "changing/db/full-0"
    database = back_up("changing", "db", size, 0, 1)
    database["pieces"].append(dict(database["pieces"][0], file="db/mirror"))
    shutil.copy(file, "changing/db/mirror")
    write_catalog("changing", [database])
    with open("byte", "w") as out:
        out.write("?")

    for change, reason in (
            (lambda: os.truncate(file, 5), "its size is 5,"),
            (lambda: os.truncate(file, size + 1), f"its size is {size + 1},"),
            (lambda: os.rename("byte", file), "its size is 1,"),
            (lambda: os.remove(file), "it can't be read: no such file or folder")):
        shutil.copy("changing/db/mirror", file)
        process = pause_in_restore("changing", size)
        change()
        process.send_signal(signal.SIGCONT)
        report = finish(process, 3)["databases"][0]
        [damaged] = report["damaged"]
        assert damaged["file"] == "db/full-0" and damaged["reason"].startswith(reason), damaged
        assert report["verified"]["chain"] == [{"file": "db/mirror", "has_substitute": False}]


def test_long_chain():
    count = 10_000 * SCALE
    write_catalog("long", [back_up("long", "db", 1024, count, 1)])
    os.remove(f"long/db/log-{count}")
    group = finish(start("long", MIB), 3)
    assert group["recovered"] == moment(count - 1)
    chain = group["databases"][0]["verified"]["chain"]
    assert len(chain) == count and not any(piece["has_substitute"] for piece in chain)


def test_lost_folder():
    """Every log is gone but has a mirror, which mustn't cost a restore for each."""
    count = 5000 * SCALE
    database = back_up("lost", "db", 1024, count, 1)
    lost = [dict(log, file="gone/" + log["file"]) for log in database["pieces"][1:]]
    write_catalog("lost", [dict(database, pieces=lost + database["pieces"])])
    group = finish(start("lost", MIB), 3)
    assert group["recovered"] == moment(count)
    damaged = group["databases"][0]["damaged"]
    assert len(damaged) == count and all(piece["has_substitute"] for piece in damaged)


def test_lost_partials():
    """A week of hourly partial copies is gone, and each is in a chain of its own."""
    size = 32 * MIB * SCALE
    database = back_up("partials", "db", size, 168, 1)
    full, *logs = database["pieces"]
    lost = [dict(log, kind="partial", file=f"gone/{log['through']}", after=0, bytes=100)
            for log in logs]
    for kept, recovered in ((logs, 168), ([], 0)):
        write_catalog("partials", [dict(database, pieces=[full] + lost + kept)])
        group = finish(start("partials", size), 3)
        report = group["databases"][0]
        assert group["recovered"] == moment(recovered)
        assert [piece["file"] for piece in report["damaged"]] == [
            piece["file"] for piece in reversed(lost)]
        assert group["took_ms"] < 1000 + 20 * report["verified"]["took_ms"], group["took_ms"]


def test_lost_mirrors():
    """Every log has a mirror that no restore needs, and all but each tenth of those are gone."""
    count = 5000 * SCALE
    database = back_up("unread", "db", 1024, count, 1)
    logs = database["pieces"][1:]
    mirrors = [dict(log, file=log["file"] + "-mirror") for log in logs]
    kept = {log["file"] for log in logs[::10]}
    for file in kept:
        shutil.copy(f"unread/{file}", f"unread/{file}-mirror")
    write_catalog("unread", [dict(database, pieces=database["pieces"] + mirrors)])
    report = finish(start("unread", MIB), 3)["databases"][0]
    assert [piece["file"] for piece in report["damaged"]] == sorted(
        log["file"] + "-mirror" for log in logs if log["file"] not in kept)
    assert {used["file"] for used in report["verified"]["chain"] if used["has_substitute"]} == kept


def test_rehearsal():
    """The local site is really gone. It's set aside by its folder, and then piece by piece."""
    count = 10_000 * SCALE
    database = back_up("sites", "db", 1024, count, 1)
    local = [dict(piece, file="local/" + piece["file"]) for piece in database["pieces"]]
    write_catalog("sites", [dict(database, pieces=local + database["pieces"])])
    times = []
    for counts in ({"local": count + 1}, {piece["file"]: 1 for piece in local}):
        began = time.monotonic()
        group = finish(start("sites", MIB, options=[f"--without={path}" for path in counts]), 3)
        times.append(time.monotonic() - began)
        assert [piece["file"] for piece in group["databases"][0]["damaged"]] == sorted(
            piece["file"] for piece in local)
        assert group["databases"][0]["verified"]["chain"] == [
            {"file": piece["file"], "has_substitute": False} for piece in database["pieces"]]
        with open("report.json") as report:
            assert json.load(report)["without"] == [
                {"path": path, "pieces": pieces} for path, pieces in counts.items()]
    assert times[1] < 5 + 5 * times[0], times


def seconds_for_many(space, jobs, options=()):
    began = time.monotonic()
    assert finish(start("many", space, jobs=jobs, options=options), 0)["recovered"] == moment(2)
    return time.monotonic() - began


def test_many_databases():
    """However they're grouped, workers that wait for room mustn't hold up the ones that have it."""
    databases = [back_up("many", f"db{n}", 1024, 2, 1) for n in range(4000 * SCALE)]
    for group_size in (len(databases), 1):
        write_catalog("many", databases, group_size)
        alone = seconds_for_many(MIB, 1)
        for space, jobs in itertools.product((1024, 4096, MIB), (6, 64)):
            took = seconds_for_many(space, jobs)
            assert took < 5 + 30 * alone, (group_size, space, jobs, alone, took)
        took = seconds_for_many(1024, 64, ["--audit"])
        assert took < 10 + 60 * alone, (group_size, alone, took)


test_large_databases()
if os.path.exists("/proc/self/fd"):
    test_change_during_restore()
test_long_chain()
test_lost_folder()
test_lost_partials()
test_lost_mirrors()
test_rehearsal()
test_many_databases()
