# Reviews

## 2027-01-08, at ee92673
One bug, which is in the time that a drill takes and reports. I found no wrong moment, blame, mark or exit code, and no fault in `--without`.

### Bug: a lost folder of partial copies turns a 3-second drill into 3 minutes
**Input.** One 1 GiB database has a full copy and a week of hourly logs. The catalog also lists 168 hourly partial copies, each built on the full copy, but their folder is gone. This makes it, in an empty folder:

```python
import hashlib, json, os
MIB = 1024
image = bytearray(os.urandom(1 << 20) * MIB)
sha = lambda data: hashlib.sha256(data).hexdigest()
checkpoints, pieces = [], []
os.makedirs("backups/logs")

def add(kind, file, data, **fields):
    pieces.append(dict(fields, kind=kind, file=file, bytes=len(data), sha256=sha(data)))
    if kind != "partial":
        with open("backups/" + file, "wb") as out: out.write(data)

add("full", "full", image, through=0)
for n in range(169):
    if n > 0:
        image[:100] = os.urandom(100)
        edit, ends = b"write 0 100\n%s\n" % image[:100], dict(through=n, peak_bytes=len(image))
        add("partial", f"partials/{n}", edit, after=0, **ends)
        add("log", f"logs/{n}", b"change %d\n" % n + edit, after=n - 1, **ends)
    at = f"2027-01-{1 + n // 24:02}T{n % 24:02}:00:00Z"
    checkpoints.append(dict(at=at, change=n, sha256=sha(image)))
database = dict(name="orders", checkpoints=checkpoints, pieces=pieces)
with open("backups/catalog.json", "w") as out:
    json.dump({"groups": [{"name": "shop", "databases": [database]}]}, out)
```

Then run `drill backups --scratch scratch --space 1G`.

**The right answer** is a degraded pass at the target, through the logs, in seconds. Seeing that 168 files are missing needs no restore, and the same backups with `--without partials` take under 3 s. SPEC.md makes the time taken part of the evidence, so it matters beyond the wait.

**What it did.** It found the right chain, but took 179 s, and reported `PASSED at 2027-01-08T00:00:00Z, in 2m58.914s`, though the verified restore took 1.8 s. The time grows with the database's size times the number of lost copies: at 256 MiB, it's 22 s for 84 and 42 s for 168. At that rate, 100 GiB would take five hours. The group never moves earlier here, so this isn't the settled cost of restoring a group again after a move. With no logs it does move, an hour at a time, and is as slow: 42 s at 256 MiB, against 0.5 s with `--without partials`.

### For the owner to decide
I saw each of these. All but the last follow from README.md or NOTES.md, so they aren't bugs, but they could hurt a user.
1. **A site that's linked into the backup folder is all DAMAGED.** If the off-site folder is a symbolic link to another place, each sound piece under it "can't be read: it's a symbolic link". So a rehearsal can't use that site. Only NOTES.md mentions links, and it doesn't say that a folder counts.
2. **A rehearsal exits with 0 while a set-aside file is missing,** even with `--audit`. That's the open question in NOTES.md, and I read the ticket the same way. Someone who only runs rehearsals never hears that the local copies are gone.
3. **A piece that changes during its restore can leave the drill clean.** I added a byte to a 400 MiB full copy, and in another run replaced it with a 1-byte file. Both drills exited with 0, though rule 9 reads as if they couldn't. Cutting it short instead ends the drill with 2, no report and only "it's busy", though it had a sound mirror.
4. **Without `--audit`, a rotten mirror of the right size counts as a substitute,** and the drill is clean. So is a drill whose full copy is wrong, if a log covers the mistake. An audit of those same backups fails with 1.
5. **A lost piece can be said to have a substitute when it has none.** The only full copy for an older moment is missing, and isn't marked, because the target didn't need it.
6. **A backup dated in 9999 passes `--max-age 1h`** as clean.
7. **A gap in a log after `--target` still costs the target,** since the log is dropped whole.
8. **A hard link counts as a mirror.** If `offsite/f` is a hard link to `local/f`, it's a substitute, and `--without local` is clean, though there's one copy on one disk.

A quibble: with 1,000 groups, the last line reads `1000 of 1,000 groups passed`.

### What I tried
- 4,000 random catalogs with three sites, and missing, short, rotten and miswritten pieces, under mixes of `--without`, `--audit`, `--target` and a tight `--space`. A model of my own agreed on the moments, counts, damage, untried pieces, lost runs, used pieces' marks and audits' marks. Each report also matched a drill of the edited catalog at `-j 1`.
- PATHs that overlap, repeat, cover everything or nothing, or hold a comma, a newline, a dash or a byte that isn't UTF-8. Scratch folders that reach the backups by a link or `..`.
- Catalogs that are cut short, doubled or repeat a key. The years 1 and 9999, the largest change number, and an empty database.
- Pieces replaced, grown and cut during a drill or an audit, signals, and a scratch file that can't grow. No scratch file was left by a changed piece or a signal.
- 5,000 mirrored logs with holes, overlaps or partial copies, and 10,000 databases at `-j 256`. None took much over 2 s, even with `--audit`.

### What's called proved
With these two slips in a copy of the code, `stet prove` still proved all 247 claims. The committed code has neither.
- **`auditors.run` returns only each group's first database.** Then `--audit` on example/ leaves out billing and exits with 0. No claim says that the audits that come back are those of the catalog's databases, and the restores take their databases from them. So with `--audit`, "each of its databases" and "the same groups, databases and checkpoints" are only tested. A test does catch this slip.
- **`--no-times` drops a rehearsal's heading.** The claim that a rehearsal is marked stops before the printing.
