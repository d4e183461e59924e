# Notes

## Rules that must always hold
1. Every restore chain starts with a full copy, and has no gap in its change numbers. A log with a gap inside it is never accepted.
2. A group passes only when all of its databases were verified at the same moment.
3. A piece that was found damaged, or is set aside, is never used in a later plan, and never counts as a substitute.
4. Restores and audits never take more scratch space than I allowed.
5. A group gets the latest moment that its sound pieces can reach, apart from any that are set aside, and never one after my target.
6. The drill never changes my backups. It never blames a piece for a fault of the scratch disk, and an audit never blames one for another piece's mistake.
7. The drill only exits with 0 if all of these are true, of the pieces that are set aside too:
   - Every group passed at its target, and at a moment that's no older than my `--max-age` allows.
   - No damage was found, and every listed file was there and had the right size when last read or checked.
   - In an audit, every piece was tried and found sound, and no moment is lost.
8. A moment is only called restorable if each of its group's databases was really rebuilt for it, from undamaged pieces, and had its checkpoint's checksum.

## Other rules
### The catalog and the options
- A catalog is refused whole if it contradicts itself, has an unknown field or an empty group, or repeats a group, a database or a file. `--without` excuses no such mistake.
- A moment that's exactly `--max-age` old isn't stale. Moments are compared to the nanosecond, and `--max-age` has to be a whole number of microseconds.
- A PATH of `--without` is compared with the catalog's `file` byte for byte, and never looked up on the disk. So `./local`, `local//`, `/` and an empty PATH cover nothing. Every such PATH is named, before the scratch folder is made. The report lists a PATH twice if it was given twice.

### Restores
- The drill tries the chain that reads the fewest bytes, and among mirrors the one that's listed first.
- A piece that needs more than `--space` isn't damaged for that, but is left out of plans, which can move its group earlier. If it is damaged, it's never marked "no substitute".
- A group only moves earlier once each of its databases is verified or out of chains, so `--jobs` changes only the times in a report.
- Restored databases aren't kept, and scratch files have no names, so a drill that's killed leaves no data behind, and gives no report. Two drills may share a scratch folder, and each has its own `--space`.

### Damage
- Only a write or a resize that reaches past `peak_bytes` outgrows it. A piece isn't damaged just because the database is already larger when it starts.
- A damaged piece is dropped whole, even a log whose early changes are fine.
- After a piece proves unreadable or corrupt, the rest of its chain is still read, and its damage reported.
- An intact piece is only blamed for a wrong database if it gives the same one twice, or if it's a full copy that was read back as itself. Otherwise the scratch disk is at fault, and the drill stops with exit code 2.
- A piece gets a second chance after a disk error. A pipe or a file that the user may not read counts as unreadable. A read that times out stops the drill with exit code 2, as does a piece that's cut short but has its size again by the time that it's checked.
- The pieces that no restore read are checked once every group's restores have ended, so that changes no moment, chain or "gave up" line.

### Audits
- Every database is audited before any group's restores begin. Each is one job, and they start in the catalog's order. A job reserves the room of its database's largest piece that fits in `--space`. It only asks for spare copies when it first has to rebuild a checkpoint from more than a full copy, and gives up its room while it waits for theirs.
- A log can't start from the checkpoint that it ends at. So it's untried if sound pieces reach no earlier one of its checkpoints.
- If a piece goes bad after the audit found it sound, and the drill notices, it's listed and marked with the audit's damage, and no moment is restorable through it.

### The report
- A group's time runs from the start of its first restore to the end of its last. A database's is that of the restore that was verified, with any reading ahead after a broken chain. The audits and the check of the unread pieces only count in the whole drill's time.
- A count of moments or pieces has no commas, as in `5001 moments`.
