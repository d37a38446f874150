# Notes

## Open questions
- **Is a key range a range of keys in alphabetical order?** Here it's a range of the keys' hashes, as in Dynamo and Cassandra, so the tree is balanced whatever the keys look like. You can't repair just the keys from `a` to `f`.
- **What makes a record newer?** The writer gives each one a version, and the higher version is newer. Replicas have to settle a tie alike, so a deletion then beats a row, and of two rows the value that sorts later by bytes wins. A version that's far too high, as from a bad clock, holds its key until a higher one is written.
- **When may a deletion marker be dropped?** Never, since a replica that was away for long enough would bring the row back.
- **Who may call?** The spec names no users, so anyone who can reach the port may read, write and repair.

## Rules that must always hold
1. The same records always give the same checksums, whatever order they arrived in.
2. A newer row or deletion is never replaced by an older one.
3. No rows are sent from a range whose checksums matched.
4. A session sees the table as it was when the session began, whatever is written meanwhile.
5. After a finished repair, both copies have the newest of all that either had when it began.
6. A write or a correction that was confirmed is never lost.
7. The report says what was really compared, sent and corrected.

## Other rules
- A write that arrives during a session reaches the other copy in the next repair.
- Each swap is saved as it arrives. A repair that breaks off keeps its corrections, and the next one does the rest.
- A swap with a record from outside its ranges saves nothing. The server answers `ERR malformed`, and a REPAIR whose peer sent one fails with `ERR peer_failed`.
- A repair runs only when someone asks for it.
- A session is cut off after 30 minutes. A REPAIR counts as a session on both sides.
- A connection is closed if it's silent for 60 s. REPAIR gives up on a peer that's silent for 30 s.
