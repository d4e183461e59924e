# Notes

## Open questions about the spec
- **Which backups?** The spec names no database engine or backup format. The drill treats a database as one file of bytes, and has its own formats for the catalog and the pieces. It runs no engine's tools.
- **What is a moment, and what is "verified"?** The catalog lists checkpoints: at this moment, the database was at this change and had this checksum. A group can only be restored to a moment at which each of its databases has one.
- **Which pieces have "no substitute"?** It could mean damaged pieces that nothing could replace, or sound ones that the recovery hangs on. The report gives both.

## Rules that must always hold
1. Every restore chain starts with a full copy, and has no gap in its change numbers.
2. A group passes only when all of its databases were verified at the same moment.
3. A piece that was found damaged is never used in a later plan.
4. The restores never take more scratch space than I allowed.
5. A group gets the latest moment that its sound pieces can reach, and never one after my target.
6. The drill never changes my backups, and never blames one for a fault of the scratch disk.

## Other rules
