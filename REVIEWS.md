# Reviews

## 2027-01-07, of 8e695dd
Two bugs, both in a replica that's short of memory. Neither loses a confirmed record or answers `OK` wrongly. Memory was set by `STET_MEMORY`. A and B are each other's only peer, and B has `4G`.

### Bug 1: a stale replica with large rows is never repaired, however often it's asked
**Input.** A has `256M`. For i from 0 to 2,599, give A `PUT k<i> 1 111…`, and B `PUT k<i> 2 222…`. Each value has 65,536 bytes, and each batch 16 rows. All are confirmed, and take 64% of A's memory. Send A `REPAIR`, and repeat it.

**Right answer.** A ends up with B's rows. NOTES.md says that a stale replica that's short of memory "may need several repairs", and that after one breaks off "the next one does the rest". The repaired table is no larger, A has more than the 50 MB to spare that NOTES.md asks for, and it accepts the same 2,600 newer rows as plain PUTs.

**What it did.** Ten REPAIRs in a row were reset with no reply, and A's `SUM *` never changed. REPAIR on B gave `ERR peer_failed`, and SYNC on A gave `INCOMPLETE 1`. REPAIR failed in the same way 65 s later, and after a restart of A. Only slices got through, here `0*` to `f*`, and SYNC and `--every` don't use those.

It also gets stuck with:
- `256M` and 2,500 rows, or `512M` and 5,700. That last one needed 256 slices, as 15 of 16 failed.
- `128M` and 1,024 rows, which is half of its memory, after 283 corrections.
- `256M` filled until `ERR not_saved`, with values of 16,000 bytes. With values of 10 bytes, it does so even if B has just a deletion for each row, though a restart gets it some way further.

With `256M` and 2,300 rows, the fourth REPAIR succeeds, as the notes say.

### Bug 2: a full replica with both short and large rows can't refill its peer for a minute
**Input.** A has `256M`, and B is empty. Give A `PUT <i> 1 vvvvvvvvvv` for i from 0 to 49,999, in batches of 256. Then give it `PUT big<i> 1 vvv…` from i = 0, with 65,536-byte values, in batches of 256 until one fails, and then singly until `ERR not_saved`. It confirms 2,816 of those. Send A `REPAIR` straight away.

**Right answer.** `OK`, with `sent=52816` and `peer_corrected=52816`. Rule 9 in NOTES.md holds "whatever the size of the rows and whichever side calls". Its exception, and the stall in README.md, are only for a replica below 160 MB that had a batch over 8 MB.

**What it did.** The connection was reset with no reply, when B had about 33,000 rows. REPAIR on B then gave `ERR peer_failed`, and SYNC on A gave `INCOMPLETE 1`. Each retry failed until about 60 s had passed, or A was restarted. The next one finished the job.

It also happens with 100,000 short rows and:
- `320M` or `384M`.
- `128M`, with the large rows in batches of 100, which have only 6.6 MB.
- `160M`. There a `GET` is reset too, and the next `SUM *` waits 55 s for its reply.

It depends on the exact counts. `256M` with 10,000 or 200,000 short rows was fine, and so were `512M` and `1G`.

### For the owner to decide
These are gaps that README.md or NOTES.md names. I tried each, and each could hurt a user.
- **A full replica is only promised to refill an empty peer.** A had `256M`, and was full with 12,032 rows of 16,000 bytes. B had taken 200 new rows of its own. Seven repairs in a row ended in `ERR not_saved` or `ERR peer_failed`, and B still lacked about 1,900 rows. After the first, each of A's calls got about 250 across. So a replacement that takes writes before it's refilled may need many repairs.
- **Waiting SYNCs can shut out every client.** With `256M` and a silent peer, seven callers sent SYNC and hung up. For the next 30 s even STATUS got `ERR busy`. Seven idle clients do the same, and eight open sessions hold off all repairs.
- **STATUS can't vouch for slices amid writes.** With a write after each slice, three passes of `0*` to `f*` left `age=never`. That's the open question in NOTES.md.
- **STATUS doesn't notice a peer that has lost its data.** After B's folder was wiped, A still said `last=ok age=1`.
- **A log that's cut short still opens.** After a kill, I cut the log in half. The replica served 2,500 of its 5,000 confirmed rows, and only said in its log that it had removed 1,626 bytes.
- **A table's name isn't saved.** An `orders` folder that was opened with `--table users` was merged into the `users` peer, with `OK`.

The owner has already settled these, which do as NOTES.md says. A deletion at 2^63 - 1 holds its key for good. A peer that holds records back gets `OK`. In under a second I found 32 rows that differ on both sides and still give `matched=1`.

### What else I tried, and found right
- 1,500 drawn batches, range repairs and overlapping SYNCs among four built replicas, against a separate model. That checked sums, ties, deletions, `corrected`, and that nothing moves outside a range.
- Keys and values that look like HTTP or like replies, control characters, bad UTF-8, CRLF, the highest version, odd ranges, and callers that half-close.
- A session's steps out of turn or repeated, a write during one, and a record from outside its ranges.
- A kill or a stop of either side during a round, a silent peer, a replica that calls itself by three addresses, and scheduled rounds between named tables.
- Two replicas on one folder, also through a link, a folder removed while in use, and saved files that were cut, damaged or missing.
- Refills from full replicas of 128 to 192 MB, with rows of one size or of random sizes, by REPAIR on each side and by SYNC, before and after a kill.

## 2027-01-07, a second look, of 219fe1b
One new bug, which loses no confirmed record and gives no false `OK`. The code hasn't changed since the review above, so I didn't try its two bugs again. Memory was set by `STET_MEMORY`. A and B are each other's only peer, and B has `4G` unless it says otherwise.

### Bug 3: a hung peer, or a long repair, makes a healthy replica refuse ordinary updates
**Input.** A has `128M`. Give A and B `PUT k<i> 1 vvvvvvvvvv` for i from 0 to 999,999, in batches of 256. That takes under 60% of A's memory. Freeze B with SIGSTOP, so that it takes connections and never answers. Send A `SYNC`. Meanwhile send it 1,000 updates a second, each `PUT k<i> <n> wwwwwwwwww` for a random one of those keys, with n rising from 2.

**Right answer.** Each update gets `OK 1`. README.md says that "other requests are served meanwhile", and the ticket on rounds said that a replica then serves reads and writes "as usual", with a silent peer as its case 5. The updates add no data. NOTES.md says that a session keeps the replaced records in memory, but these came to under 0.5 MB, and A had over 20 MB left for data. B never even began a session.

**What it did.** After about 18,700 updates, at 19 s, A began to answer `ERR not_saved` and close the writer's connection. It refused 10,796 of 30,003, until the round gave up on B at 30 s. With `--every 1` that comes back with each round, and 22,914 of 62,000 were refused. With B running, or not running at all, the same load had none refused. So one frozen machine stops writes on a healthy one.

It also happens with:
- A healthy B whose million rows are all at version 0. The SYNC ended `OK` after 32 s, and A refused 12,668 of 31,879 updates meanwhile. SPEC.md has the server hold its view "while new writes arrive".
- `256M`, two million such rows, a frozen B and `--every 1`, at 2,000 updates a second. It refused 27,786 of 124,000.
- `256M`, 2,000 rows of 65,536 bytes, a frozen B and `--every 1`, at 100 updates a second. From 29 s, both PUT and GET were reset with no reply until the call ended. At about 280 a second, that went on for about 18 s of each round.

With `256M`, 130,000 rows of 1,000 bytes and 1,000 updates a second, none was refused.

### For the owner to decide
- **A large repair is slow between distant machines.** README.md's times are over loopback. With a round trip of 50 ms, a million short rows that all differ took 21 minutes, where a session may last 30. That was 24,119 round trips and 282 MB of traffic, for a table whose lines have 25 MB. With one row in a hundred differing it took 60 s, and with five rows 0.5 s.
- **A replacement with the same memory may not have room for a full replica's table.** Both had `256M`, and A was full with 168,192 rows of 1,000 bytes. B stayed 48 rows short through 16 repairs, until it was restarted. With `128M` it was still several hundred short after six. Rule 9 only covers a peer "that has room".
- **A replica that can't write to its disk hardly hands over its rows, if the peer has any of its own.** A had 10,000 rows and couldn't save, and B had 200 others. B's first REPAIR left it with 4,844 rows, and the next two moved none. Each of A's own REPAIRs got about 250 across, or fewer. The review above found the same for full memory.

### What else I tried, and found right
- Repairs of 3 to 16 MB over links of 32 to 250 KB a second, both sending and fetching. They took up to five minutes, and none was cut off.
- Failed writes and syncs on a running replica, from a full disk, an I/O error or a limit on file size. Nothing was wrongly confirmed, reads went on, and it recovered without a restart.
- 40 kills and stops amid three writers and scheduled rounds, checking every confirmed key after each.
- Full replicas of 128 to 256 MB with 31 mixes of memory, key size and value size. Each refilled two peers at once, then one by its own call, and another after a kill. Large values always took half of the memory. Filling, deleting everything and filling again worked too.
- Five replicas of 256 MB, and eight of 1 GB, all running rounds at once without a pause. No call failed. Three of 128 MB had 4 failed calls in 6,416 rounds.
- 16,000 rounds with a good, a stopped, a wrongly named and an own peer, which leaked no memory or files. Hundreds of requests that ran out of memory left no session or round stuck, and didn't end the process.
- Three million pipelined requests beside another client, a write or a batch that's cut off in mid-line, odd spellings of `--peer` and `--table`, and a data folder that holds other files.
