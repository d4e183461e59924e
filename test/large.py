#!/usr/bin/env python3
"""Drills large backups with the built program, $PROGRAM. An argument multiplies their sizes."""
import contextlib
import datetime
import glob
import hashlib
import itertools
import json
import os
import random
import shutil
import signal
import subprocess
import sys
import time

SCALE = int(sys.argv[1]) if len(sys.argv) > 1 else 1
MIB = 1 << 20
rng = random.Random(1)


def moment(minute):
    start = datetime.datetime(2027, 1, 1)
    return (start + datetime.timedelta(minutes=minute)).isoformat() + "Z"


def write_piece(folder, contents, piece):
    """Writes a piece's file, and returns its catalog entry with that file's size and checksum."""
    with open(f"{folder}/{piece['file']}", "wb") as out:
        out.write(contents)
    return dict(piece, bytes=len(contents), sha256=hashlib.sha256(contents).hexdigest())


def checkpoint(minute, change, image):
    return {"at": moment(minute), "change": change, "sha256": hashlib.sha256(image).hexdigest()}


def back_up(folder, name, size, log_count, changes_per_log):
    """Writes a full copy and a log for each minute after it, and returns their catalog entry."""
    os.makedirs(f"{folder}/{name}")
    image = bytearray(rng.randbytes(1024) * (size // 1024))
    entry = {"name": name, "checkpoints": [], "pieces": []}

    def add(minute, contents, **piece):
        change = minute * changes_per_log
        file = f"{name}/{piece['kind']}-{minute}"
        entry["pieces"].append(
            write_piece(folder, contents, dict(piece, file=file, through=change)))
        entry["checkpoints"].append(checkpoint(minute, change, image))

    add(0, image, kind="full")
    for minute in range(1, log_count + 1):
        after = (minute - 1) * changes_per_log
        log = bytearray()
        for change in range(after + 1, after + changes_per_log + 1):
            at, data = rng.randrange(size - 100), rng.randbytes(100)
            image[at:at + 100] = data
            log += b"change %d\nwrite %d 100\n%s\n" % (change, at, data)
        add(minute, log, kind="log", after=after, peak_bytes=size)
    return entry


def write_catalog(folder, databases, group_size=None):
    size = group_size or len(databases)
    groups = [{"name": f"{folder}-{at}", "databases": databases[at:at + size]}
              for at in range(0, len(databases), size)]
    with open(f"{folder}/catalog.json", "w") as out:
        json.dump({"groups": groups}, out)


def keep_to_one_core():
    if hasattr(os, "sched_setaffinity"):
        os.sched_setaffinity(0, {min(os.sched_getaffinity(0))})


def start(folder, space, is_starved=False, jobs=6, options=()):
    """A starved drill has one core, so a file that's left to close in the background lingers."""
    command = [os.environ["PROGRAM"], folder, "--scratch", "scratch", "--space", str(space)]
    with open("report.json", "w") as out:
        return subprocess.Popen(command + ["--json", "--jobs", str(jobs), *options], stdout=out,
                                preexec_fn=keep_to_one_core if is_starved else None)


def finish(process, exit_code):
    assert process.wait(timeout=600) == exit_code, process.returncode
    assert os.listdir("scratch") == []
    with open("report.json") as report:
        group = json.load(report)["groups"][0]
    print(f"{group['name']}: restored in {group['took_ms']} ms")
    return group


def scratch_files(process):
    """Returns the sizes of the scratch files that are open, by their unique names."""
    sizes = {}
    for descriptor in glob.glob(f"/proc/{process.pid}/fd/*"):
        try:
            name = os.readlink(descriptor)
            size = os.stat(descriptor).st_size
            if "/scratch/" in name and os.readlink(descriptor) == name:
                sizes[name] = size
        except OSError:
            pass  # It was closed meanwhile.
    return sizes


def watch_scratch(process, most_bytes):
    """Checks a drill's scratch use until it ends, and returns the most files it had at once."""
    most_at_once = 0
    while process.poll() is None:
        # Files that are seen twice were open together.
        first, second = scratch_files(process), scratch_files(process)
        together = [first[name] for name in first if name in second]
        assert sum(together) <= most_bytes, together
        most_at_once = max(most_at_once, len(together))
        time.sleep(0.001)
    return most_at_once


def test_large_databases():
    size = 32 * MIB * SCALE
    write_catalog("large", [back_up("large", f"db{n}", size, 3, 10_000) for n in range(6)])
    with open("large/db4/log-3", "r+b") as log:
        log.write(b"C")

    # The space or the workers allow two of the six.
    limits = ((2 * size, 6, False), (2 * size, 6, True), (6 * size, 2, False))
    for (space, jobs, is_starved), options in itertools.product(limits, ([], ["--audit"])):
        process = start("large", space, is_starved, jobs, options)
        most_at_once = watch_scratch(process, 2 * size)
        assert finish(process, 3)["recovered"] == moment(2)
        assert most_at_once == 2 or not os.path.exists("/proc/self/fd"), most_at_once

    # A drill that's killed in the middle of a restore leaves no data behind.
    process = start("large", size)
    while process.poll() is None and not any(scratch_files(process).values()):
        time.sleep(0.001)
    process.kill()
    process.wait()
    assert all(entry.stat().st_size == 0 for entry in os.scandir("scratch"))
    shutil.rmtree("scratch")


def has_open(process, file):
    for descriptor in glob.glob(f"/proc/{process.pid}/fd/*"):
        with contextlib.suppress(OSError):  # It was closed meanwhile.
            if os.readlink(descriptor).endswith(file):
                return True
    return False


def pause_in_restore(folder, size):
    """Returns a drill that's paused in the first half of restoring its full copy."""
    for _ in range(20):
        process = start(folder, size)
        while process.poll() is None and not any(scratch_files(process).values()):
            pass
        process.send_signal(signal.SIGSTOP)
        time.sleep(0.05)
        if has_open(process, "/full-0") and sum(scratch_files(process).values()) < size / 2:
            return process
        process.kill()
        process.wait()
    raise AssertionError("every pause came too late")


def test_change_during_restore():
    size, file = 64 * MIB * SCALE, "changing/db/full-0"
    database = back_up("changing", "db", size, 0, 1)
    database["pieces"].append(dict(database["pieces"][0], file="db/mirror"))
    shutil.copy(file, "changing/db/mirror")
    write_catalog("changing", [database])
    with open("byte", "w") as out:
        out.write("?")

    for change, reason in (
            (lambda: os.truncate(file, 5), "its size is 5,"),
            (lambda: os.truncate(file, size + 1), f"its size is {size + 1},"),
            (lambda: os.rename("byte", file), "its size is 1,"),
            (lambda: os.remove(file), "it can't be read: no such file or folder")):
        shutil.copy("changing/db/mirror", file)
        process = pause_in_restore("changing", size)
        change()
        process.send_signal(signal.SIGCONT)
        report = finish(process, 3)["databases"][0]
        [damaged] = report["damaged"]
        assert damaged["file"] == "db/full-0" and damaged["reason"].startswith(reason), damaged
        assert report["verified"]["chain"] == [{"file": "db/mirror", "has_substitute": False}]


def test_long_chain():
    count = 10_000 * SCALE
    write_catalog("long", [back_up("long", "db", 1024, count, 1)])
    os.remove(f"long/db/log-{count}")
    group = finish(start("long", MIB), 3)
    assert group["recovered"] == moment(count - 1)
    chain = group["databases"][0]["verified"]["chain"]
    assert len(chain) == count and not any(piece["has_substitute"] for piece in chain)


def test_lost_folder():
    """Every log is gone but has a mirror, which mustn't cost a restore for each."""
    count = 5000 * SCALE
    database = back_up("lost", "db", 1024, count, 1)
    lost = [dict(log, file="gone/" + log["file"]) for log in database["pieces"][1:]]
    write_catalog("lost", [dict(database, pieces=lost + database["pieces"])])
    group = finish(start("lost", MIB), 3)
    assert group["recovered"] == moment(count)
    damaged = group["databases"][0]["damaged"]
    assert len(damaged) == count and all(piece["has_substitute"] for piece in damaged)


def test_lost_partials():
    """A week of hourly partial copies is gone, and each is in a chain of its own."""
    size = 32 * MIB * SCALE
    database = back_up("partials", "db", size, 168, 1)
    full, *logs = database["pieces"]
    lost = [dict(log, kind="partial", file=f"gone/{log['through']}", after=0, bytes=100)
            for log in logs]
    for kept, recovered in ((logs, 168), ([], 0)):
        write_catalog("partials", [dict(database, pieces=[full] + lost + kept)])
        group = finish(start("partials", size), 3)
        report = group["databases"][0]
        assert group["recovered"] == moment(recovered)
        assert [piece["file"] for piece in report["damaged"]] == [
            piece["file"] for piece in reversed(lost)]
        assert group["took_ms"] < 1000 + 20 * report["verified"]["took_ms"], group["took_ms"]


def test_lost_mirrors():
    """Every log has a mirror that no restore needs, and all but each tenth of those are gone."""
    count = 5000 * SCALE
    database = back_up("unread", "db", 1024, count, 1)
    logs = database["pieces"][1:]
    mirrors = [dict(log, file=log["file"] + "-mirror") for log in logs]
    kept = {log["file"] for log in logs[::10]}
    for file in kept:
        shutil.copy(f"unread/{file}", f"unread/{file}-mirror")
    write_catalog("unread", [dict(database, pieces=database["pieces"] + mirrors)])
    report = finish(start("unread", MIB), 3)["databases"][0]
    assert [piece["file"] for piece in report["damaged"]] == sorted(
        log["file"] + "-mirror" for log in logs if log["file"] not in kept)
    assert {used["file"] for used in report["verified"]["chain"] if used["has_substitute"]} == kept


def test_rehearsal():
    """The local site is really gone. It's set aside by its folder, and then piece by piece."""
    count = 10_000 * SCALE
    database = back_up("sites", "db", 1024, count, 1)
    local = [dict(piece, file="local/" + piece["file"]) for piece in database["pieces"]]
    write_catalog("sites", [dict(database, pieces=local + database["pieces"])])
    times = []
    for counts in ({"local": count + 1}, {piece["file"]: 1 for piece in local}):
        began = time.monotonic()
        group = finish(start("sites", MIB, options=[f"--without={path}" for path in counts]), 3)
        times.append(time.monotonic() - began)
        assert [piece["file"] for piece in group["databases"][0]["damaged"]] == sorted(
            piece["file"] for piece in local)
        assert group["databases"][0]["verified"]["chain"] == [
            {"file": piece["file"], "has_substitute": False} for piece in database["pieces"]]
        with open("report.json") as report:
            assert json.load(report)["without"] == [
                {"path": path, "pieces": pieces} for path, pieces in counts.items()]
    assert times[1] < 5 + 5 * times[0], times


def test_audit_of_long_chain():
    """With room for just one copy, no mix of pieces may cost a restore for each log."""
    count = 5000 * SCALE
    database = back_up("audit", "db", 1024, count, 1)
    logs = database["pieces"][1:]

    def read(log):
        with open("audit/" + log["file"], "rb") as file:
            return file.read()

    def variant(log, suffix, contents, **fields):
        return write_piece("audit", contents, dict(log, file=log["file"] + suffix, **fields))

    def edits(log):
        return read(log).split(b"\n", 1)[1]

    mirrors = [variant(log, "-mirror", read(log)) for log in logs]
    patchy = [variant(log, "-patchy", read(log)) for log in logs if rng.random() < 0.7]
    wrong = [variant(log, "-wrong", read(log) + b"resize 1\n") for log in logs]
    pairs = list(zip(logs, logs[1:]))
    overlaps = [variant(b, "-overlap", read(a) + read(b), after=a["after"]) for a, b in pairs]
    partials = [variant(b, "-partial", edits(a) + edits(b), after=a["after"], kind="partial")
                for a, b in pairs]

    write_catalog("audit", [database])
    began = time.monotonic()
    finish(start("audit", 1024), 0)
    one_restore = time.monotonic() - began
    for damaged, sound in (([], mirrors), (wrong, patchy + partials + overlaps + mirrors)):
        write_catalog("audit", [dict(database, pieces=damaged + sound + database["pieces"])])
        began = time.monotonic()
        group = finish(start("audit", 1024, options=["--audit"]), 3 if damaged else 0)
        took = time.monotonic() - began
        print(f"audited in {took:.1f} s")
        assert took < 5 + 100 * one_restore, (one_restore, took)
        assert group["moments"] == [
            {"from": moment(0), "to": moment(count), "count": count + 1, "lost_for": []}]
        report = group["databases"][0]
        assert [piece["file"] for piece in report["damaged"]] == sorted(
            piece["file"] for piece in damaged)
        assert report["untried"] == []


def back_up_busy(name, size, outlines):
    """Backs up a database that's wholly overwritten by each change."""
    database = back_up("busy", name, size, 0, 1)
    states = {n: bytes([n]) * size for n in range(1, outlines[-1][2] + 1)}
    database["checkpoints"] += [checkpoint(n, n, state) for n, state in states.items()]

    def edit(change):
        return b"write 0 %d\n%s\n" % (size, states[change])

    for kind, after, through in outlines:
        contents = edit(through) if kind == "partial" else b"".join(
            b"change %d\n" % n + edit(n) for n in range(after + 1, through + 1))
        database["pieces"].append(write_piece("busy", contents, dict(
            kind=kind, file=f"{name}/{kind}-{through}", after=after, through=through,
            peak_bytes=size)))
    return database


def bytes_read():
    """This counts the children that have ended, and unlike a time, is the same on any machine."""
    with open("/proc/self/io") as counts:
        return int(counts.readline().split()[1])


def audit_within(folder, space):
    """Expects a clean audit, and returns the most scratch files that it had at once."""
    process = start(folder, space, options=["--audit"])
    most_at_once = watch_scratch(process, space)
    finish(process, 0)
    return most_at_once


def test_audits_share_room_for_spares():
    size, overlaps = 17 * MIB, [("log", 0, 2), ("log", 1, 3)]
    databases = [back_up_busy(f"db{n}", size, overlaps) for n in range(3)]
    write_catalog("busy", databases)
    assert audit_within("busy", 3 * size) == 3
    write_catalog("busy", databases[:1])
    assert audit_within("busy", 3 * size - 1) == 1
    shutil.rmtree("busy")


def test_audit_of_busy_database():
    """Each change overwrites more than an audit keeps in memory, and there's room for 3 copies."""
    size, count = 17 * MIB, 16
    overlaps = [("log", max(n - 3, 0), n) for n in range(2, count + 1, 2)]
    partials = [outline for n in range(1, count + 1)
                for outline in (("log", n - 1, n), ("partial", (n - 1) // 4 * 4, n))]
    for outlines in (overlaps, partials):
        database, costs = back_up_busy("db", size, outlines), []
        for last in (count // 2, count):
            write_catalog("busy", [dict(
                database, checkpoints=database["checkpoints"][:last + 1],
                pieces=[piece for piece in database["pieces"] if piece["through"] <= last])])
            before = bytes_read()
            audit_within("busy", 3 * size)
            costs.append(bytes_read() - before)
        assert costs[1] < 2.3 * costs[0], costs
        shutil.rmtree("busy")


def seconds_for_many(space, jobs, options=()):
    began = time.monotonic()
    assert finish(start("many", space, jobs=jobs, options=options), 0)["recovered"] == moment(2)
    return time.monotonic() - began


def test_many_databases():
    """However they're grouped, workers that wait for room mustn't hold up the ones that have it."""
    databases = [back_up("many", f"db{n}", 1024, 2, 1) for n in range(4000 * SCALE)]
    for group_size in (len(databases), 1):
        write_catalog("many", databases, group_size)
        alone = seconds_for_many(MIB, 1)
        for space, jobs in itertools.product((1024, 4096, MIB), (6, 64)):
            took = seconds_for_many(space, jobs)
            assert took < 5 + 30 * alone, (group_size, space, jobs, alone, took)
        took = seconds_for_many(1024, 64, ["--audit"])
        assert took < 10 + 60 * alone, (group_size, alone, took)


test_large_databases()
if os.path.exists("/proc/self/fd"):
    test_change_during_restore()
test_long_chain()
test_lost_folder()
test_lost_partials()
test_lost_mirrors()
test_rehearsal()
test_audit_of_long_chain()
if os.path.exists("/proc/self/io"):
    test_audit_of_busy_database()
    test_audits_share_room_for_spares()
test_many_databases()
