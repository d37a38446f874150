# Limits
This page is for whoever runs replicas. README.md explains its terms. A replica's memory is what `STET_MEMORY` gives it, as in `STET_MEMORY=256M`, if that's set.

## How much a replica holds
- The whole table has to fit in memory. A replica is **full** once 72.5% of that is in use, or 74.5% if its rows take 16,000 bytes or more of it on average.
- On a full replica, a write or a correction that adds data gets `ERR not_saved`, unless it only lengthens values by a few bytes. It still takes an update that's no larger than the record it replaces, whatever sessions are open or have ended.
- With 128 MB or more, a full replica can still hand over all that it has confirmed, and values of 16,000 bytes or more take at least half of its memory by then.
- Below 160 MB, those two promises hold only if no batch was over 8 MB. After larger ones, a replica may refuse writes sooner, or stall and reset every request for about a minute. Nothing is lost, and a restart clears the stall.
- A batch is limited to 256 records and not in bytes, so it can have 17 MB. To take in a client's full batch of the largest rows, a replica needs about 50 MB to spare.
- As a small replica fills up with large batches, a write may wait while it rewrites its log, for about a second in 256 MB.
- If over 76% of the memory is in use once the table has loaded, the replica rewrites its log and loads it again before it listens.
- A request that runs out of memory has its connection reset, with no reply. That includes a REPAIR. If one call of a round runs out, that peer is listed as `ERR peer_failed` and the round goes on. STATUS gives `last=peer_failed` for either.

## Replacing a full replica
A replacement for a full replica may need more memory than that replica has. The gaps that sessions leave in the memory raise the limit on the table, up to 75%, until a restart. So a full replica may take a few more rows after a repair, and then hold more than a new one has room for. In one trial with 128 MB each, where the source had filled up again after a session, the replacement stayed about 380 rows short of 21,776.

## What a session costs
A session keeps its view of the table in memory, which costs more as writes arrive. If there isn't enough for both the session and a client, the session **gives way**.

- It gives way once a write is refused for lack of memory, or would have too little to run in, or would take its view past its share. On a full replica of 128 MB, a few hundred updates are enough for that, or fewer if they're large.
- It doesn't give way if it holds next to nothing, or if the replica was already full when it began and the write would add to that.
- A session that gives way keeps its corrections, and the next repair goes on from there. The call gives `peer_failed`, and the log of the replica that was short says why. A server's session gives way by closing its connection.
- For a second or two after a session, a write that finds the memory full may wait for the session's share to be freed.
- Some of that share can only be reused for rows of the sizes that were replaced. So until a restart, a replica may have less room for large batches, or for rows of another size. It keeps its room for rows like those it has, within a twentieth. In a table of several sizes, that's only sure for the mix of sizes that sessions replaced.

## Catching up with little memory
With 128 MB or more, repairs bring in whatever newer records a replica would accept as plain writes. But a view also keeps what the repair itself replaces, so a stale replica that's short of memory may need several. With no other traffic, each corrects something until it's done.

- A session saves no more once its view leaves too little memory, and still hands over its own records. The call then fails with `not_saved` if one of the caller's corrections was refused, and otherwise with `peer_failed`.
- For each 128 MB of its memory, a full replica corrects at least 100 rows of up to 12,000 bytes in each repair. So twenty repairs are enough for 2,000 same-size updates. If all of its rows are stale, it needs up to about 50.
- In 256 MB, 2,600 stale rows of the largest size took six repairs.

## Connections and sessions
- A replica has room for one connection for each 34 MB of its memory, whether it's idle or not. That's 7 in 256 MB, and 31 in 1 GB.
- A SYNC takes one connection, and so does each call that the replica receives, even its own. So if five replicas may run rounds at once, give each 256 MB or more, or some calls may get `peer_failed`.
- A replica that has no room for another connection can't take its own call. So its REPAIR gives `ERR peer_failed` and not `ERR own_peer`, and its round is `INCOMPLETE`.
- Clients' SYNCs and REPAIRs, running or waiting, may together take half of the connections, rounded up, which is four in 256 MB. Scheduled rounds don't count. A SYNC or a REPAIR whose client has hung up still runs, and counts until it ends.
- A further SYNC or REPAIR gets `ERR busy` at once, unless it's due another refusal. It calls nobody, leaves STATUS as it was, and keeps its connection open.
- A replica runs up to eight sessions at once. A REPAIR, or one call of a round, counts as a session on both sides. So eight callers that keep sessions open hold off every repair.

## Time
- A session is cut off after 30 minutes.
- A connection is closed if it's silent for 60 s. REPAIR gives up on a peer that's silent for 30 s, or that it can't reach in 10 s.
- With a million short rows over loopback, a repair took 4 ms when five rows differed, 7 s to fill an empty replica, and 37 s when every row differed. In sixteen slices, that last one took about 2 s for each, and the stale replica's peak memory rose by 3 MB instead of 80 MB.
