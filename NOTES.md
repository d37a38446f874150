# Notes

## Rules that must always hold
1. The same records always give the same checksums, whatever order they arrived in.
2. A newer row or deletion is never replaced by an older one.
3. No rows are sent from a range whose checksums matched.
4. A session sees the table as it was when the session began, whatever is written meanwhile.
5. After a finished repair, both copies have the newest of all that either had in its range when it began. That's the whole table, unless REPAIR named a range. No repair sends or changes a record outside its range, on either side.
6. A write or a correction that was confirmed is never lost, and nothing unsaved is confirmed.
7. The report says what was really compared, sent and corrected. A record that wasn't saved doesn't count as corrected.
8. A repair only answers `OK` if it compared with another replica, and both sides saved all that they were due.
9. No session or repair moves a record between replicas whose table names differ.
10. After a round, this replica and every peer listed as `OK` have the newest of all that any of them had when it began, whatever other rounds and writes go on.
11. STATUS never flatters: all that this replica had confirmed `age` seconds ago has reached that peer, or something newer has.
12. A replica with 128 MB or more can hand all that it has confirmed to an empty peer that has room, at the first try, whatever the mix of sizes and whichever side calls, and also after a restart with the same memory. If it can't save, one repair still gives a peer that has room all of its newer records in the range. Below 160 MB, these hold only if no batch was over 8 MB.
13. No session, open or ended, makes a replica refuse a read, or an update that adds no data. Nor does its memory cost any other write that the replica would serve, except that until a restart there may be less room for large batches, or for rows of another size. The replica keeps its room for rows like those it has, within a twentieth. In a table of several sizes, that's only sure for the mix of sizes that sessions replaced.
14. With 128 MB or more, repairs bring in whatever newer records the replica would accept as plain writes, whichever side calls. With no other traffic, each corrects something until it's done, and twenty are enough to bring a full replica 2,000 same-size updates of up to 12,000 bytes each.

## Other rules
- If writes arrive between the slices of a repair, it may take a whole REPAIR to move `age` in STATUS.
- A range's repair only counts as `unresolved` what it met on the way down, so one of those may stand for many differing records.
- Writers choose versions, however high. One that's far too high holds its key until a higher one is written, and a deletion at 2^63 - 1 holds it for good.
- A deletion marker is never dropped.
- Eight callers that keep sessions open hold off every repair.
- A repair with a peer that holds some of its records back still gives a report of OK.
- A batch is limited to 256 records and not in bytes, so it can have 17 MB.
- A write that arrives during a session reaches the other copy in the next repair.
- Each swap is saved as it arrives, in pieces if memory is short. A repair that breaks off keeps its corrections, and the next one does the rest.
- Once the disk has failed, a session saves nothing more, though each SWAP still gets its listing.
- A swap with a record from outside its ranges saves nothing, unless memory was so short that it came in pieces. Then the earlier pieces stay saved. The server answers `ERR malformed`, and a REPAIR whose peer sent one fails with `ERR peer_failed`.
- A build from before `--table` counts as unnamed, and doesn't know the word `wrong_table`. So a REPAIR between it and a named replica moves nothing, but gives `ERR peer_failed`, whichever calls.
- A replica that has no room for another connection can't take its own call, so its REPAIR gives `ERR peer_failed` and not `ERR own_peer`, and its round is `INCOMPLETE`.
- A round calls a peer again if a later peer's first call succeeded, and this replica's table changed between the start of that peer's first call and the end of all the first calls. So a set that's in step gets one call each.
- What a failed call had already brought in may only reach the other peers in the next round.
- Rounds that are waiting run in the order that they were asked for, scheduled or not.
- Once a replica is told to stop, a round starts no more calls. A peer that was still due one is listed as `ERR peer_failed`.
- A SYNC or a REPAIR whose client has hung up still runs, and counts toward the limit on clients' calls until it ends.
- `busy` in a round or in STATUS means that this replica had eight sessions running. A call to a peer that's busy gives `peer_failed`.
- A session is cut off after 30 minutes. A REPAIR, or one call of a round, counts as a session on both sides.
- A connection is closed if it's silent for 60 s. REPAIR gives up on a peer that's silent for 30 s, or that it can't reach in 10 s.
- There's room for one connection for each 34 MB of memory, whether it's idle or not: 7 in 256 MB, and 31 in 1 GB.
- The whole table has to fit in memory. Once 72.5% of that is in use, or 74.5% if its rows take 16,000 bytes or more of it on average, a write or a correction that adds data gets `ERR not_saved`, unless it only lengthens values by a few bytes. By then, values of 16,000 bytes or more take at least half of it. Below 160 MB, that holds only if no batch was over 8 MB.
- The gaps that sessions have left raise that limit, up to 75%, until a restart. So a full replica may take a few more rows after a repair, and so hold more than a new one with the same memory has room for.
- If over 76% of the memory is in use once the table has loaded, the replica rewrites its log and loads it again before it listens.
- To take in a client's full batch of the largest rows, a replica needs about 50 MB to spare.
- A session saves no more once its view leaves too little memory, and still hands over its own records. The call then fails with `not_saved` if one of the caller's corrections was refused, and otherwise with `peer_failed`.
- For each 128 MB of its memory, a full replica corrects at least 100 rows of up to 12,000 bytes in each repair. If all of its rows are stale, it needs up to about 50 repairs.
- A session gives way once a write is refused for lack of memory, or would have too little to run in, or would take its view past its share. On a full replica of 128 MB, a few hundred updates are enough for that, or fewer if they're large. It doesn't if it holds next to nothing, or if the replica was already full when it began and the write would add to that. A server's session gives way by closing its connection.
- For a second or two after a session, a write that finds the memory full may wait for the session's share to be freed.
- A request that runs out of memory has its connection reset, with no reply. That includes a REPAIR. If one call of a round runs out, that peer is listed as `ERR peer_failed` and the round goes on. STATUS gives `last=peer_failed` for either.
