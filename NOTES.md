# Notes

## Rules that must always hold
1. The same records always give the same checksums, whatever order they arrived in.
2. A newer row or deletion is never replaced by an older one.
3. No rows are sent from a range whose checksums matched.
4. A session sees the table as it was when the session began, whatever is written meanwhile.
5. After a finished repair, both copies have the newest of all that either had in its range when it began. That's the whole table, unless REPAIR named a range. No repair sends or changes a record outside its range, on either side.
6. A write or a correction that was confirmed is never lost, and nothing unsaved is confirmed.
7. The report says what was really compared, sent and corrected. A record that wasn't saved doesn't count as corrected.
8. A repair only answers `OK` if it compared with another replica, and both sides saved all that they were due.
9. No session or repair moves a record between replicas whose table names differ.
10. After a round, this replica and every peer listed as `OK` have the newest of all that any of them had when it began, whatever other rounds and writes go on.
11. STATUS never flatters: all that this replica had confirmed `age` seconds ago has reached that peer, or something newer has.
12. A replica with 128 MB or more can hand all that it has confirmed to an empty peer that has room, at the first try, whatever the mix of sizes and whichever side calls, and also after a restart with the same memory. If it can't save, one repair still gives a peer that has room all of its newer records in the range. Below 160 MB, these hold only if no batch was over 8 MB.
13. No session, open or ended, makes a replica refuse a read, or an update that adds no data. Nor does its memory cost any other write that the replica would serve, except that until a restart there may be less room for large batches, or for rows of another size. The replica keeps its room for rows like those it has, within a twentieth. In a table of several sizes, that's only sure for the mix of sizes that sessions replaced.
14. With 128 MB or more, repairs bring in whatever newer records the replica would accept as plain writes, whichever side calls. With no other traffic, each corrects something until it's done, and twenty are enough to bring a full replica 2,000 same-size updates of up to 12,000 bytes each.

## Other rules
Those on memory, connections and time are in LIMITS.md, which README.md leads to.

- If writes arrive between the slices of a repair, it may take a whole REPAIR to move `age` in STATUS.
- A range's repair only counts as `unresolved` what it met on the way down, so one of those may stand for many differing records.
- Writers choose versions, however high. One that's far too high holds its key until a higher one is written, and a deletion at 2^63 - 1 holds it for good.
- A deletion marker is never dropped.
- A repair with a peer that holds some of its records back still gives a report of OK.
- A write that arrives during a session reaches the other copy in the next repair.
- Each swap is saved as it arrives, in pieces if memory is short. A repair that breaks off keeps its corrections, and the next one does the rest.
- Once the disk has failed, a session saves nothing more, though each SWAP still gets its listing.
- A swap with a record from outside its ranges saves nothing, unless memory was so short that it came in pieces. Then the earlier pieces stay saved. The server answers `ERR malformed`, and a REPAIR whose peer sent one fails with `ERR peer_failed`.
- A build from before `--table` counts as unnamed, and doesn't know the word `wrong_table`. So a REPAIR between it and a named replica moves nothing, but gives `ERR peer_failed`, whichever calls.
- A round calls a peer again if a later peer's first call succeeded, and this replica's table changed between the start of that peer's first call and the end of all the first calls. So a set that's in step gets one call each.
- What a failed call had already brought in may only reach the other peers in the next round.
- Rounds that are waiting run in the order that they were asked for, scheduled or not.
- Once a replica is told to stop, a round starts no more calls. A peer that was still due one is listed as `ERR peer_failed`.
- `busy` in a round or in STATUS means that this replica had eight sessions running. A call to a peer that's busy gives `peer_failed`.
