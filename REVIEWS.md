# Reviews

## 2027-01-08, at ee92673
One bug, which is in the time that a drill takes and reports. I found no wrong moment, blame, mark or exit code, and no fault in `--without`.

### Bug: a lost folder of partial copies turns a 3-second drill into 3 minutes
**Input.** One 1 GiB database has a full copy and a week of hourly logs. The catalog also lists 168 hourly partial copies, each built on the full copy, but their folder is gone. This makes it, in an empty folder:

```python
import hashlib, json, os
MIB = 1024
image = bytearray(os.urandom(1 << 20) * MIB)
sha = lambda data: hashlib.sha256(data).hexdigest()
checkpoints, pieces = [], []
os.makedirs("backups/logs")

def add(kind, file, data, **fields):
    pieces.append(dict(fields, kind=kind, file=file, bytes=len(data), sha256=sha(data)))
    if kind != "partial":
        with open("backups/" + file, "wb") as out: out.write(data)

add("full", "full", image, through=0)
for n in range(169):
    if n > 0:
        image[:100] = os.urandom(100)
        edit, ends = b"write 0 100\n%s\n" % image[:100], dict(through=n, peak_bytes=len(image))
        add("partial", f"partials/{n}", edit, after=0, **ends)
        add("log", f"logs/{n}", b"change %d\n" % n + edit, after=n - 1, **ends)
    at = f"2027-01-{1 + n // 24:02}T{n % 24:02}:00:00Z"
    checkpoints.append(dict(at=at, change=n, sha256=sha(image)))
database = dict(name="orders", checkpoints=checkpoints, pieces=pieces)
with open("backups/catalog.json", "w") as out:
    json.dump({"groups": [{"name": "shop", "databases": [database]}]}, out)
```

Then run `drill backups --scratch scratch --space 1G`.

**The right answer** is a degraded pass at the target, through the logs, in seconds. Seeing that 168 files are missing needs no restore, and the same backups with `--without partials` take under 3 s. SPEC.md makes the time taken part of the evidence, so it matters beyond the wait.

**What it did.** It found the right chain, but took 179 s, and reported `PASSED at 2027-01-08T00:00:00Z, in 2m58.914s`, though the verified restore took 1.8 s. The time grows with the database's size times the number of lost copies: at 256 MiB, it's 22 s for 84 and 42 s for 168. At that rate, 100 GiB would take five hours. The group never moves earlier here, so this isn't the settled cost of restoring a group again after a move. With no logs it does move, an hour at a time, and is as slow: 42 s at 256 MiB, against 0.5 s with `--without partials`.

### For the owner to decide
I saw each of these. All but the last follow from README.md or NOTES.md, so they aren't bugs, but they could hurt a user.
1. **A site that's linked into the backup folder is all DAMAGED.** If the off-site folder is a symbolic link to another place, each sound piece under it "can't be read: it's a symbolic link". So a rehearsal can't use that site. Only NOTES.md mentions links, and it doesn't say that a folder counts.
2. **A rehearsal exits with 0 while a set-aside file is missing,** even with `--audit`. That's the open question in NOTES.md, and I read the ticket the same way. Someone who only runs rehearsals never hears that the local copies are gone.
3. **A piece that changes during its restore can leave the drill clean.** I added a byte to a 400 MiB full copy, and in another run replaced it with a 1-byte file. Both drills exited with 0, though rule 9 reads as if they couldn't. Cutting it short instead ends the drill with 2, no report and only "it's busy", though it had a sound mirror.
4. **Without `--audit`, a rotten mirror of the right size counts as a substitute,** and the drill is clean. So is a drill whose full copy is wrong, if a log covers the mistake. An audit of those same backups fails with 1.
5. **A lost piece can be said to have a substitute when it has none.** The only full copy for an older moment is missing, and isn't marked, because the target didn't need it.
6. **A backup dated in 9999 passes `--max-age 1h`** as clean.
7. **A gap in a log after `--target` still costs the target,** since the log is dropped whole.
8. **A hard link counts as a mirror.** If `offsite/f` is a hard link to `local/f`, it's a substitute, and `--without local` is clean, though there's one copy on one disk.

A quibble: with 1,000 groups, the last line reads `1000 of 1,000 groups passed`.

### What I tried
- 4,000 random catalogs with three sites, and missing, short, rotten and miswritten pieces, under mixes of `--without`, `--audit`, `--target` and a tight `--space`. A model of my own agreed on the moments, counts, damage, untried pieces, lost runs, used pieces' marks and audits' marks. Each report also matched a drill of the edited catalog at `-j 1`.
- PATHs that overlap, repeat, cover everything or nothing, or hold a comma, a newline, a dash or a byte that isn't UTF-8. Scratch folders that reach the backups by a link or `..`.
- Catalogs that are cut short, doubled or repeat a key. The years 1 and 9999, the largest change number, and an empty database.
- Pieces replaced, grown and cut during a drill or an audit, signals, and a scratch file that can't grow. No scratch file was left by a changed piece or a signal.
- 5,000 mirrored logs with holes, overlaps or partial copies, and 10,000 databases at `-j 256`. None took much over 2 s, even with `--audit`.

### What's called proved
With these two slips in a copy of the code, `stet prove` still proved all 247 claims. The committed code has neither.
- **`auditors.run` returns only each group's first database.** Then `--audit` on example/ leaves out billing and exits with 0. No claim says that the audits that come back are those of the catalog's databases, and the restores take their databases from them. So with `--audit`, "each of its databases" and "the same groups, databases and checkpoints" are only tested. A test does catch this slip.
- **`--no-times` drops a rehearsal's heading.** The claim that a rehearsal is marked stops before the printing.

## 2027-01-08, second review, at 40304b7
One new bug, which is in an audit's time. I found no wrong moment, blame, mark or exit code that README.md or NOTES.md doesn't allow. The code hasn't changed since the review above, so its bug is still open.

### Bug: an audit of sound backups takes time that grows with the square of their number
**Input.** One 32 MiB database has a full copy and a week of hourly checkpoints, and 17 MiB of it is overwritten each hour. Nothing is damaged. Either of two shapes shows it:
- `overlap`: there's a log every two hours, which also repeats the last hour of the log before it.
- `partials`: there's a log every hour, and a partial copy every hour that's built on the last midnight.

Save this as make.py in an empty folder. It writes up to 6 GiB.

```python
import hashlib, json, os, sys
shape, hours, mib = sys.argv[1], int(sys.argv[2]), int(sys.argv[3])
image, size = bytearray(os.urandom(32 << 20)), mib << 20
sha = lambda data: hashlib.sha256(data).hexdigest()
checkpoints, pieces, recent = [], [], []
os.makedirs("backups")

def add(kind, through, data, **fields):
    file = f"{kind}-{through}"
    if kind != "full": fields["peak_bytes"] = len(image)
    with open("backups/" + file, "wb") as out: out.write(data)
    pieces.append(
        dict(fields, kind=kind, file=file, through=through, bytes=len(data), sha256=sha(data)))

add("full", 0, image)
for n in range(hours + 1):
    if n > 0:
        image[:size] = os.urandom(size)
        edit = b"write 0 %d\n%s\n" % (size, image[:size])
        recent = recent[-2:] + [b"change %d\n" % n + edit]
        if shape == "partials":
            add("log", n, recent[-1], after=n - 1)
            add("partial", n, edit, after=(n - 1) // 24 * 24)
        elif n % 2 == 0:
            add("log", n, b"".join(recent), after=n - len(recent))
    at = f"2027-01-{1 + n // 24:02}T{n % 24:02}:00:00Z"
    checkpoints.append(dict(at=at, change=n, sha256=sha(image)))
database = dict(name="orders", checkpoints=checkpoints, pieces=pieces)
with open("backups/catalog.json", "w") as out:
    json.dump({"groups": [{"name": "shop", "databases": [database]}]}, out)
```

Run `python3 make.py overlap 168 17`, and then `drill backups --scratch scratch --space 1G --audit`.

**The right answer** is a clean audit in about 20 s. README.md says that an audit's time "grows with the database's size times the number of pieces", so twice the pieces should take twice as long. The audit's ticket (cd1cb35) says that "logs in a row mustn't each cost a restore from the full copy". README.md does mention 16 MiB of memory for stepping back, but not this cost. Plain hourly logs with mirrors have as many pieces and bytes as `partials`, at the same 17 MiB an hour, and take 19 s.

**What it did.** The report was right, but took about 3 minutes, and twice the pieces took nearly four times as long. There was scratch space for 32 copies of the database.

| Hours, and MiB an hour | `overlap` | `partials` |
|-|-|-|
| `168 15` | 16 s | 19 s |
| `84 17` | 44 s | 47 s |
| `168 17` | **162 s** | **190 s** |

At that rate, 30 days of these backups would take nearly an hour, where a minute and a half would do.

### For the owner to decide
I saw each of these. They aren't new bugs, but could hurt a user.
1. **The first review's slow drill doesn't need missing files.** I took its backups at 256 MiB, with a partial copy only every seventh hour. Those 24 are there and match their checksums, but write at the wrong offset. The drill takes 73 s, against 0.4 s without them, and even a whole `--audit` takes only 46 s. Whoever fixes that bug should try this too.
2. **A scratch disk that keeps spoiling the same byte gets a sound log blamed,** with or without `--audit`. I overwrote one byte of the scratch file during each restore. The log was "DAMAGED (no substitute)", the group moved earlier, and the audit called the moment LOST. README.md admits this, but rule 6 in NOTES.md says "never". Someone might delete a good log.
3. **"Needs more scratch space" can hide a lost backup.** The newest full copy is too large for `--space`, and its file is gone. The report blames the space, and lists the file as damaged without "no substitute". More space doesn't bring that moment back.
4. **A miswritten log's exact mirror counts as its substitute.** The log matches its checksum but has a gap, and the mirror has the same `sha256`, so it must have the gap too. If an earlier log is lost, no restore reads the mirror. Only the lost log is then marked "no substitute", though finding it wouldn't bring the target back.
5. **A drill can be clean 11 months short of `--target`.** With checkpoints on 1 January and at 08:00 on 30 November, a `--target` of 07:00 that day passes at 1 January, and exits with 0. It takes `--max-age` to notice.
6. **Growth after `--target` can cost the target.** A log's changes up to the target fit in `--space`, but a later one doesn't. The log is left out, and the group "needs more scratch space".

### What I tried
- 2,000 random drills, for what the first review's model left out: the "gave up" lines, and the marks on damaged pieces without `--audit`. They had overlapping logs, idle hours, unshared checkpoints, shuffled catalogs and chains of up to 150 hours. I checked a mark where the piece alone cost a moment, had a sound mirror, or its database lost nothing.
- 100 random audits of databases that grow and shrink by up to 40 MB, so that they cross the real 16 MiB limit. The damage, the recovered moment and the count of restorable ones agreed with my model.
- A database over 4 GiB, change numbers past 2^53, a log of 3 million changes, and 30,000 mirrors, of which the first listed was used.
- 28 odd file names, such as hidden ones, a backslash, two spellings of é and a path of 3,000 bytes. Pieces that another program has locked or leased. As few as 16 open files, and 256 jobs with 1,024.
- Scratch folders that pass through the backups by a missing folder or a dangling link, or that hold the backups. None changed them. Targets with offsets, other units for sizes and ages, and a closed or full standard output.
- During an audit: a piece rotting or vanishing after it was read, the backup folder swapped, the scratch folder removed, one spoiled scratch byte, and a 15 s pause. Three drills that share a scratch folder.

As the issue asked, I didn't check what README.md calls proved.
