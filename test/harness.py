"""Writes large backups, and runs and watches the built program, $PROGRAM, for the scripts here."""
import datetime
import glob
import hashlib
import json
import os
import random
import subprocess
import sys
import time

SCALE = int(sys.argv[1]) if len(sys.argv) > 1 else 1
MIB = 1 << 20
rng = random.Random(1)


def moment(minute):
    start = datetime.datetime(2027, 1, 1)
    return (start + datetime.timedelta(minutes=minute)).isoformat() + "Z"


def write_piece(folder, contents, piece):
    """Writes a piece's file, and returns its catalog entry with that file's size and checksum."""
    with open(f"{folder}/{piece['file']}", "wb") as out:
        out.write(contents)
    return dict(piece, bytes=len(contents), sha256=hashlib.sha256(contents).hexdigest())


def checkpoint(minute, change, image):
    return {"at": moment(minute), "change": change, "sha256": hashlib.sha256(image).hexdigest()}


def back_up(folder, name, size, log_count, changes_per_log):
    """Writes a full copy and a log for each minute after it, and returns their catalog entry."""
    os.makedirs(f"{folder}/{name}")
    image = bytearray(rng.randbytes(1024) * (size // 1024))
    entry = {"name": name, "checkpoints": [], "pieces": []}

    def add(minute, contents, **piece):
        change = minute * changes_per_log
        file = f"{name}/{piece['kind']}-{minute}"
        entry["pieces"].append(
            write_piece(folder, contents, dict(piece, file=file, through=change)))
        entry["checkpoints"].append(checkpoint(minute, change, image))

    add(0, image, kind="full")
    for minute in range(1, log_count + 1):
        after = (minute - 1) * changes_per_log
        log = bytearray()
        for change in range(after + 1, after + changes_per_log + 1):
            at, data = rng.randrange(size - 100), rng.randbytes(100)
            image[at:at + 100] = data
            log += b"change %d\nwrite %d 100\n%s\n" % (change, at, data)
        add(minute, log, kind="log", after=after, peak_bytes=size)
    return entry


def write_catalog(folder, databases, group_size=None):
    size = group_size or len(databases)
    groups = [{"name": f"{folder}-{at}", "databases": databases[at:at + size]}
              for at in range(0, len(databases), size)]
    with open(f"{folder}/catalog.json", "w") as out:
        json.dump({"groups": groups}, out)


def keep_to_one_core():
    if hasattr(os, "sched_setaffinity"):
        os.sched_setaffinity(0, {min(os.sched_getaffinity(0))})


def start(folder, space, is_starved=False, jobs=6, options=()):
    """A starved drill has one core, so a file that's left to close in the background lingers."""
    command = [os.environ["PROGRAM"], folder, "--scratch", "scratch", "--space", str(space)]
    with open("report.json", "w") as out:
        return subprocess.Popen(command + ["--json", "--jobs", str(jobs), *options], stdout=out,
                                preexec_fn=keep_to_one_core if is_starved else None)


def finish(process, exit_code):
    assert process.wait(timeout=600) == exit_code, process.returncode
    assert os.listdir("scratch") == []
    with open("report.json") as report:
        group = json.load(report)["groups"][0]
    print(f"{group['name']}: restored in {group['took_ms']} ms")
    return group


def scratch_files(process):
    """Returns the sizes of the scratch files that are open, by their unique names."""
    sizes = {}
    for descriptor in glob.glob(f"/proc/{process.pid}/fd/*"):
        try:
            name = os.readlink(descriptor)
            size = os.stat(descriptor).st_size
            if "/scratch/" in name and os.readlink(descriptor) == name:
                sizes[name] = size
        except OSError:
            pass  # It was closed meanwhile.
    return sizes


def watch_scratch(process, most_bytes):
    """Checks a drill's scratch use until it ends, and returns the most files it had at once."""
    most_at_once = 0
    while process.poll() is None:
        # Files that are seen twice were open together.
        first, second = scratch_files(process), scratch_files(process)
        together = [first[name] for name in first if name in second]
        assert sum(together) <= most_bytes, together
        most_at_once = max(most_at_once, len(together))
        time.sleep(0.001)
    return most_at_once
