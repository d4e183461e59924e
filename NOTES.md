# Notes

## Open questions about the spec
- **Which backups?** The spec names no database engine or backup format. The drill treats a database as one file of bytes, and has its own formats for the catalog and the pieces. It runs no engine's tools.
- **What is a moment, and what is "verified"?** The catalog lists checkpoints: at this moment, the database was at this change and had this checksum. A group can only be restored to a moment at which each of its databases has one.
- **Which pieces have "no substitute"?** It could mean damaged pieces that nothing could replace, or sound ones that the recovery hangs on. The report gives both.
- **Should a substitute have to be read?** A drill is clean, and says that a piece has a substitute, even if that mirror's file is gone. Checking it would mean reading pieces that no chain needed.
- **Should old backups pass as clean?** If all of a group's backups stopped years ago, the drill exits with 0, even with `--target` set to today. The alternative is a limit on how old the recovered moment may be.
- **Should every piece's result be checked?** Only a chain's end is. So a piece that was written wrong goes unreported if later changes cover its mistake, even a full copy whose listed checksum isn't its checkpoint's. The drill could refuse such a catalog, or read the database back after each piece.
- **Should the other databases wait while one searches?** Each time a group moves earlier, all of it is restored again, so 24 lost hourly copies of one database cost 24 more restores of each of the others, and the group's time includes them. Waiting would save that work, but restore less at once.

## Rules that must always hold
1. Every restore chain starts with a full copy, and has no gap in its change numbers. A log with a gap inside it is never accepted.
2. A group passes only when all of its databases were verified at the same moment.
3. A piece that was found damaged is never used in a later plan.
4. The restores never take more scratch space than I allowed.
5. A group gets the latest moment that its sound pieces can reach, and never one after my target.
6. The drill never changes my backups, and never blames one for a fault of the scratch disk.
7. The drill only exits with 0 if every group passed at its target, and no damage was found.

## Other rules
- A group's target is the newest checkpoint that any of its databases has, at or before `--target`. So a database whose backups have stopped makes the pass a degraded one. Nothing is compared with today's date.
- The drill tries the chain that reads the fewest bytes, and among mirrors the one that's listed first. It doesn't read pieces that no chain needed, so a substitute for a sound piece is one that the catalog lists, and may be untried.
- A piece is damaged if it can't be read, has the wrong size or checksum, is malformed, has a gap, outgrows its `peak_bytes`, or turns a right database into a wrong one. The catalog's checksums are taken as the truth.
- A damaged piece has a substitute if undamaged ones get past its part of the chain, from a full copy or from any earlier point of that chain. It has none if mending it alone would let its database reach a moment that the group gave up.
- A damaged piece is dropped whole, even a log whose early changes are fine.
- After a piece proves unreadable or corrupt, the rest of its chain is still read, and its damage reported.
- An intact piece is only blamed for a wrong database if it gives the same one twice, or if it's a full copy that was read back as itself. Otherwise the scratch disk is at fault, and the drill stops with exit code 2.
- A piece gets a second chance after a disk error. A link, a pipe or a file that the user may not read counts as unreadable. A piece that's cut short while it's being read stops the drill with exit code 2.
- A piece that needs more than `--space` isn't damaged, but is left out of plans, which can move its group earlier.
- A group only moves earlier once each of its databases is verified or out of chains, and then all are restored again. So `--jobs` changes only the times in a report.
- A group's time runs from the start of its first restore to the end of its last. A database's is that of the restore that was verified.
- Restored databases aren't kept, and scratch files have no names, so a drill that's killed leaves no data behind, and gives no report. Two drills may share a scratch folder, and each has its own `--space`.
- A catalog is refused whole if it contradicts itself, has an unknown field or an empty group, or repeats a group, a database or a file.
