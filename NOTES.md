# Notes

## Rules that must always hold
1. Every restore chain starts with a full copy, and has no gap in its change numbers. A log with a gap inside it is never accepted.
2. A group passes only when all of its databases were verified at the same moment.
3. A piece that was found damaged, or is set aside, is never used in a later plan, and never counts as a substitute.
4. Restores and audits never take more scratch space than I allowed.
5. A group gets the latest moment that its sound pieces can reach, apart from any that are set aside, and never one after my target.
6. The drill never changes my backups. It never blames a piece for a fault of the scratch disk, and an audit never blames one for another piece's mistake.
7. The drill only exits with 0 if all of these are true, of the pieces that are set aside too:
   - Every group passed at its target, and at a moment that's no older than my `--max-age` allows.
   - No damage was found, and every listed file was there and had the right size when last read or checked.
   - In an audit, every piece was tried and found sound, and no moment is lost.
8. A moment is only called restorable if each of its group's databases was really rebuilt for it, from undamaged pieces, and had its checkpoint's checksum.

## Other rules
- A group's target is the newest checkpoint that any of its databases has, at or before `--target`. So a database whose backups have stopped makes the pass a degraded one.
- A group that passed is stale, and so degraded, if its recovered moment is more than `--max-age` before `--target`, or with no `--target`, before the drill's start. Exactly that old isn't stale. Moments are compared to the nanosecond, and `--max-age` has to be a whole number of microseconds. It also takes days, as in `7d`.
- With `--no-times`, two drills that find the same print the same bytes.
- The drill tries the chain that reads the fewest bytes, and among mirrors the one that's listed first.
- The pieces that no restore read are checked once every group's restores have ended. That changes no moment, chain or "gave up" line, and counts in the drill's time but in no group's.
- Without `--audit`, an unread piece that's damaged, set aside or not, follows its database's other damage, in byte order of the file names. It has no substitute just if mending it alone would let its database reach a checkpoint that it otherwise can't, whatever `--target` is. So one that doesn't fit in `--space` is never marked.
- A piece is damaged if it can't be read, has the wrong size or checksum, is malformed, has a gap, outgrows its `peak_bytes`, or turns a right database into a wrong one. The catalog's checksums are taken as the truth.
- Only a write or a resize that reaches past `peak_bytes` outgrows it. A piece isn't damaged just because the database is already larger when it starts.
- Without `--audit`, a piece that a restore found damaged has a substitute if undamaged ones get past its part of the chain, from a full copy or from any earlier point of that chain. It has none if mending it alone would let its database reach a checkpoint that it otherwise can't.
- A damaged piece is dropped whole, even a log whose early changes are fine.
- After a piece proves unreadable or corrupt, the rest of its chain is still read, and its damage reported.
- An intact piece is only blamed for a wrong database if it gives the same one twice, or if it's a full copy that was read back as itself. Otherwise the scratch disk is at fault, and the drill stops with exit code 2.
- A piece gets a second chance after a disk error. A link, a pipe or a file that the user may not read counts as unreadable. A read that times out stops the drill with exit code 2, as does a piece that's cut short but has its size again by the time that it's checked.
- A piece that needs more than `--space` isn't damaged, but is left out of plans, which can move its group earlier.
- A group only moves earlier once each of its databases is verified or out of chains, so `--jobs` changes only the times in a report. Its sound databases are restored at each moment that it tries.
- A group's time runs from the start of its first restore to the end of its last. A database's is that of the restore that was verified, with any reading ahead after a broken chain.
- Restored databases aren't kept, and scratch files have no names, so a drill that's killed leaves no data behind, and gives no report. Two drills may share a scratch folder, and each has its own `--space`.
- Every database is audited before any group's restores begin. Each is one job, and they start in the catalog's order. A job reserves the room of its database's largest piece that fits in `--space`. When it first has to rebuild a checkpoint from more than a full copy, it gives that up and waits for three times as much, if `--space` holds that.
- A run's count of moments has no commas, as in `5001 moments`.
- A log can't start from the checkpoint that it ends at. So it's untried if sound pieces reach no earlier one of its checkpoints.
- If a piece goes bad after the audit found it sound, and the drill notices, it's listed and marked with the audit's damage, and no moment is restorable through it.
- A catalog is refused whole if it contradicts itself, has an unknown field or an empty group, or repeats a group, a database or a file. `--without` excuses no such mistake.
- A PATH of `--without` is compared with the catalog's `file` byte for byte, and never looked up on the disk. So `./local`, `local//`, `/` and an empty PATH cover nothing. The report drops one `/` at a PATH's end, and lists a PATH twice if it was given twice.
- Every PATH that covers no piece is named, before the scratch folder is made.
