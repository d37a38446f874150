# Replica repair partner
This program brings copies of a large table back into step after an outage, when they may differ in only a handful of rows.

Each copy is a **replica**: a TCP server that keeps the table in memory, and saves it on disk. In a **repair**, one replica calls another, its **peer**. They compare checksums of whole ranges of keys, and go down into smaller ranges wherever those disagree. Then they swap just the rows and deletion markers that differ, and each keeps the newer. Both go on serving reads and writes meanwhile.

There's no sign-in or encryption, so listen only on a network that you trust. Before you run it in earnest, read [LIMITS.md](LIMITS.md), which says how much memory a replica needs, and what happens when it runs short.

## Running a repair
Build the program with `stet build`. Then run this in bash, from the project's top. It starts two replicas, lets them drift apart, and repairs them.

    data=$(mktemp -d)
    tmp/main --listen 127.0.0.1:7001 --data $data/left --peer 127.0.0.1:7002 & left=$!
    tmp/main --listen 127.0.0.1:7002 --data $data/right & right=$!
    sleep 1

    # Sends a request to a port, and prints that many lines of the reply.
    ask() { (exec 3<>/dev/tcp/127.0.0.1/$1; echo "$2" >&3; head -n "${3:-1}" <&3); }

    ask 7001 'PUT pear 1 green'
    ask 7001 'PUT plum 1 ripe'
    ask 7002 'DEL pear 2'
    ask 7001 REPAIR
    ask 7001 'GET pear' 2
    ask 7002 'GET plum' 2

    kill $left $right; wait; rm -r $data

The replicas log that they're listening, with new folders and no backup. Then you get the replies below. The first replica has learned that the pear was deleted, and the second has the plum.

    OK 1
    OK 1
    OK 1
    OK compared=17 matched=14 unresolved=0 sent=2 received=1 corrected=1 peer_corrected=1
    OK 1
    DEL pear 2
    OK 1
    PUT plum 1 ripe

### With more replicas
You can give `--peer` up to eight times. A peer is known by its text, exactly as you gave it. The list may include the replica itself, so every machine can have the same one. The request `SYNC` then runs a **round**, which brings them all into step.

To run rounds unasked, add `--every SECONDS`, with a number from 1 to 86,400. It needs a peer. A round starts as soon as the replica listens, and another that long after each such round ends. A round that fails doesn't stop the schedule, so watch the log, or ask `STATUS` which peer is behind.

Give each table a name with `--table NAME`, so that a mistyped `--peer` can't mix two of them. A name has 1 to 64 ASCII letters, digits, `-`, `_` or `.`, and case matters. Two replicas only repair each other if their names are equal, or neither has one. The name isn't saved, so a folder can be opened under any name, or none.

## The protocol
Requests and replies are lines of UTF-8, with one space between words.

- A **record** is a row, `PUT key version value`, or a deletion marker, `DEL key version`. A key has 1 to 1,024 bytes, all above the space. A version is from 0 to 2^63 - 1. A value is the rest of the line, with up to 65,536 bytes and no CR.
- The **newer** of two records has the higher version. In a tie it's the deletion, or else the value that sorts later.
- A **range** is up to 15 hex digits and a star. It has the keys whose SHA-256 begins with those digits, so `*` is the whole table. Its 16 **parts** have one more digit.
- A range's **summary** is `count:checksum`. The checksum has 16 hex digits. It's the sum, modulo 2^64, of the first 8 bytes (big-endian) of the SHA-256 of each record's line, as GET gives it and without its ending.
- A **listing** is `OK n`, and then n records.

### Requests
| Request | What it does | Reply |
|-|-|-|
| a record | Saves it, if it's newer than the key's present one | `OK 1`, or `OK 0` if it isn't |
| `BATCH n`, and n records | The same for up to 256, in one change | `OK` and how many were kept |
| `GET key` | Reads the key's record | a listing of 0 or 1 |
| `SUM range` | Reads the range's summary | `OK summary` |
| `REPAIR peer` | Calls that peer, and runs a session that repairs both. With just one peer, `REPAIR` alone will do | `OK report peer_corrected=n` |
| `REPAIR peer range` | The same for just that range. The peer has to be named | the same |
| `SYNC` | Runs a round, which brings this replica and all of its peers into step | `OK n` or `INCOMPLETE n`, and a line for each peer |
| `STATUS` | Says how the calls to each peer went | `OK n`, and `peer last=word age=seconds` for each |
| `BEGIN summary`, or from a named caller `BEGIN summary name` | Starts a session on the table as it is now, and compares `*` | `OK summary` |

A **range's repair** lets you take a large one in slices, such as `0*` to `f*`, or mend one key first by the start of its hash. It compares `*`, and splits each range on the way down to the one asked for. It's done if one of those matches, and otherwise repairs that range in both directions. No record outside it is sent or changed. `compared` and `matched` include the way down, and `unresolved` counts the ranges outside that were found to differ and were left alone.

A replica that **can't save**, for lack of disk or memory, still hands over its own records. The repair goes through its whole range, so a peer that has room gets all that's newer there. If anything went unsaved, the call then fails, with `not_saved` or `unsure` if one of the caller's own saves failed, and otherwise with `peer_failed`.

A **round** repairs the whole table with each peer in list order, and then once more with those that may have missed a later peer's records. A peer whose call fails isn't called again in that round. Its line is `peer ERR word`, with the word that REPAIR would have given, and the log says why. The others get `peer OK corrected=c peer_corrected=p`, added over their calls. They and this replica then have the newest of all that any of them had when the round began. The reply is `OK n` if some peer succeeded, and every one that didn't is `own_peer`. The connection stays open in any case. A replica runs one round at a time, so a SYNC waits for any that's running, and other requests are served meanwhile.

STATUS lists the peers in order, and covers the calls that this replica has made since it started. `last` is `ok` or the error's word, for the call that ended last, or `none`. `age` is the time since the start of the most recently started call that succeeded, rounded up, or `never`. So all that this replica had confirmed that long ago has reached the peer, or something newer has. To keep that true, a range's repair only counts toward `age` if this replica had no record in the ranges that it left unresolved, as when `unresolved=0`. It gives `last=ok` either way.

### Sessions
In a session, a range that's found to differ is **open** until it's split or swapped. The caller sends its own summaries and records, and gets the server's.

| Request | What it does | Reply |
|-|-|-|
| `SPLIT range` and 16 summaries, on one line | Compares the parts of an open range | `OK` and 16 summaries |
| `SWAP n range…`, and n records | Takes the caller's records in these open ranges, and saves the newer ones. Each side may have 256 there | a listing of those that the caller lacks or has older |
| `END` | Ends the session, and confirms that its swaps were saved | `OK report`, or `ERR not_saved` or `ERR unsure` if one wasn't |

A **report** counts the ranges that were `compared`, that `matched` and that are still open (`unresolved`). Then it counts the records that this side `sent`, `received` and `corrected`, meaning saved because they were newer.

### Errors
| `ERR` | Means |
|-|-|
| `not_open`, `too_deep` | The range isn't open, or has no parts |
| `too_many` | The server has over 256 records in those ranges, or the split could leave over 65,536 ranges open |
| `no_session`, `in_session` | The request belongs in the other of the two tables above |
| `busy` | Eight sessions are running, or SYNCs and REPAIRs have their half of the connections. Or there's no room for the connection, which is then closed |
| `wrong_table` | The two sides' table names differ, in a BEGIN or a REPAIR. No session has begun |
| `no_peer`, `which_peer` | There's no such `--peer`, or there are several and REPAIR named none |
| `own_peer` | The peer leads back to this replica |
| `peer_failed` | The repair didn't finish, and the log says why |
| `malformed` | It isn't a valid request. The connection is closed |
| `not_saved`, `unsure` | The write wasn't saved, or may have been. It's safe to repeat. The connection is closed, unless it's a peer's line in a round |

Each run of a replica makes up a random key, and answers a GET of it with `ERR own_peer`, in a session or not. If a replica is sent a BEGIN while it waits for the reply to its own, it may have called itself, so it sends that GET next. Any other replica just gives its usual reply.

## What's proved, and what's only tested
The proofs cover the table, and the steps that a session or a round is made of. They take the store and SHA-256 libraries on trust, and suppose that this program built the table up from empty. Nothing checks the hashes or summaries in a data folder as it's loaded, or that a peer tells the truth.

Two gaps apply to all of the rules below, and are only tested:
- **The text on the wire.** It's proved that a record's line reads back as that record. It isn't proved that requests, replies, ranges, summaries and table names are written and read correctly, or that the records chosen for a swap are each written once, with nothing else.
- **Two replicas together.** Each side's steps are proved. It isn't proved that they add up to a whole repair over a connection, or that a repair finishes.

| Rule | What's proved | What's only tested |
|-|-|-|
| The same records give the same checksums. | Every range's summary is the count and checksum defined above. So the same writes give the same summaries, in any order and any batches. | |
| Newer is never replaced by older. | No change removes a saved record, or replaces it by one that isn't newer. That's also checked at each write. A version never goes down, and a deleted row only comes back with a higher one. Of any different records for a key, exactly one is the newest. | In a tie between two values, the one that sorts later wins. |
| Nothing is sent from a range that matched. | Once a range has matched, a session never chooses a record from it to send. A swap is only given the records that the session chose. | The server refuses a record from outside the swapped ranges. |
| A session's view is steady. | Each side takes at most one view of the table in a session, and that view never changes. | The view is taken as the session begins, and the summaries that are sent are the view's. |
| Both copies end up with the newest. | A range that differs stays open until it's split or swapped, and a REPAIR that reports has left none open in its range. A swap chooses all of its ranges' records, except those that the other side has shown it has, or has newer. If each side saves what the other chose, both have the newest there. Each side compares with the summaries that it was sent, and saves no records but those it was sent. | All of a swap's records are read, and handed on to be saved. |
| A repair only answers `OK` if both sides saved all. | Neither side reports unless each piece of a swap that it tried to save was saved, or had nothing newer than what's on disk. | A server's failure reaches the caller. A side that can't save still hands over its own records. |
| A range's repair keeps to its range. | The caller swaps, sends and saves nothing outside the range. The peer only chooses records from the ranges that a swap names, and only saves those that it was sent. | The range is the one in the request. No range is split unless it's on the way down, or inside. |
| A confirmed write is never lost. | Merging a batch into the table leaves each of its records there, or a newer one. | Each write is merged and on disk before it's confirmed. Writes and corrections survive crashes and power failures. |
| The report is true. | Each step adds the right amounts to `compared`, `matched` and `sent`. What's added to `received` is the size of a piece of a swap. What's added to `corrected` is the count that its save gave, if no save of it failed. Merging a batch counts just the newer records, if no key comes twice. | Every piece is counted once, and a save gives its merge's count. `unresolved` and `peer_corrected` are right. |
| No record moves between tables whose names differ. | A replica only serves a session if BEGIN gave its own table's name, or neither side has one. A REPAIR gives this replica's name, and only starts its session once the peer has accepted. | The name is the one from `--table`, and a scheduled round gives it too. Records only move in a session. |
| REPAIR only reports on another replica. | It compares nothing until a check has passed: either this replica counted no BEGIN while it waited for the reply to its own, or the peer didn't know this replica's random key. | Each BEGIN is counted and the key is recognized, so the check catches the replica itself, and no other. |
| A round brings the replica and its `OK` peers into step. | The rule that chooses which peers to call again leaves out none that needs it. That supposes that a call which succeeds gives each side the other's records for good, and that equal summaries mean equal records. A round makes at most twice as many calls as it has peers, and a call only counts as a success if its repair finished. | The whole rule holds with up to five replicas whose rounds and writes overlap, and with three under faults. The second calls are made, and no peer gets a third. A peer is only listed as `OK` if all of its calls succeeded. Rounds take turns, and cope with a call that runs out of memory or meets a shutdown. |
| No session's memory costs a client a read or a write. | Once a shortage has been seen, each session that's noted as holding memory is asked to give way, unless the replica was noted as full when it began and the write adds data. No other is asked. | What a session holds is noted, the shortage is seen in time, the session ends, and the write is tried again. A full replica goes on taking updates, and a session leaves a replica its room. |
| STATUS never flatters. | A peer's `age` only moves after a finished repair with that peer, which left none of this replica's records in an unresolved range. A repair of the whole table always counts. The age runs from before the latest such repair began, and is rounded up. | A finished repair has delivered all that was confirmed in the ranges that it dealt with. A range's repair moves the age whenever it may. Each failure is noted, and the times come from the steady clock. |

GET's answer, the schedule and the time that shutdown takes are only tested. Apart from which sessions are asked to give way, nothing in LIMITS.md is proved. Tests cover its limits on sessions, on clients' calls and on silence, the memory that a repair needs, how much each of several repairs corrects, and that a full replica can refill its peer.

In src/wire.tests, a referee checks every line of real repairs, and both reports, against plain copies of the tables. Those repairs are of the whole table or of one range, have up to 1,000 keys, go down to the last digit, and have writes arrive on either side at each step.

Two different ranges can have the same checksum by chance, about once in 2^64 comparisons. A hostile writer can arrange that in seconds, and the difference would then be missed.

## Where things are
The modules are in src/. [NOTES.md](NOTES.md) has the rules that they must keep, and [AGENTS.md](AGENTS.md) says where the tests are.

| For | Module | What it has |
|-|-|-|
| The table | `records`, `ranges`, `summaries` | The values, and their text |
| | `state` | The saved table, with its tree of checksums |
| Serving | `main` | The command line, and starting up |
| | `talk` | One connection, and who answers each request |
| | `protocol` | Reading and wording the lines |
| | `requests` | Waiting for the next request |
| | `failures` | The word for each way that a save or a call can fail |
| A session | `sessions` | One side's open ranges, view and report |
| | `responder` | The side that answers |
| | `repair` | The side that calls, from BEGIN to END |
| | `descent`, `differences` | How the caller goes down the tree, and what it splits or swaps |
| | `pieces`, `corrections` | Reading a swap's records, and saving them |
| | `session_limit` | How many sessions may run, and for how long |
| | `identity` | How a replica tells that it has called itself |
| Peers | `peers` | The peers and the table's name |
| | `calls`, `status` | One call to a peer, and what STATUS says of it |
| | `rounds`, `schedule` | Calling all of the peers, when asked or not |
| Memory | `memory/room` | The whole scheme, and each decision. Start here. |
| | `memory/figures` | The numbers, and which to check when the toolchain changes |
| | `memory/gauge` | Measuring how much room there is |
| | `memory/holds`, `memory/gaps` | What each session holds, and what its view will leave |
| | `memory/rewrites` | Rewriting the store's log in time |
| Proofs | `proofs/` | Lemmas, what follows from the modules' claims, and who may take each step of a session |
