// Repairing one range at a time. The hashes of plum, fig and pear begin with 04, 8c and 97.
import tasks
import server/scenarios { connect_to, listen_at, main_host, wait, write_bytes }
import ./fruit { merged_sum }
import ./samples { parts_of }
import ./scenes { all_three, ask, bare, begin_empty, heard, load, only_a, only_b, open_sessions }
import ./scenes { send, stop, sums, with_replicas, Member, Setup }

with scenarios

const sum_of_a = "OK 2:97ed088991fac1db"
const sum_of_b = "OK 2:e547bd63e43e50e3"
const nothing_moved = "sent=0 received=0 corrected=0 peer_corrected=0"

const a = Setup { member: :a, flags: only_b, rows: ["PUT pear 1 green", "PUT plum 1 ripe"] }
const b = Setup { member: :b, flags: only_a, rows: ["DEL pear 2", "PUT fig 1 dry"] }

fn repair(range: Str) -> Text { send("a", "REPAIR {Member.b.address} {range}") }

test "a range's repair brings in just that range's records, however narrow it is" {
  with_replicas([a, b], () => {
    (range, counts) =
      each(("9*", "compared=17 matched=13"), ("97cfbe87531abe0*", "compared=241 matched=223"))
    expect repair(range)
      == "OK {counts} unresolved=2 sent=1 received=1 corrected=1 peer_corrected=0"
    expect ask("a", "GET pear\nGET fig") == "OK 1 / DEL pear 2 / OK 0"
    expect sums([:a, :b]) == ["OK 2:a5e39bc3ae2bfff0", sum_of_b]
  })
}

test "a range's repair corrects the peer too" {
  with_replicas([a, b], () => {
    expect repair("04*")
      == "OK compared=33 matched=28 unresolved=2 sent=1 received=0 corrected=0 peer_corrected=1"
    expect sums([:a, :b]) == [sum_of_a, merged_sum]
  })
}

test "it's done as soon as a range on the way down matches" {
  with_replicas([a, b], () => {
    (range, counts) = each(("abc*", "compared=17 matched=13"), ("98*", "compared=33 matched=28"))
    expect repair(range) == "OK {counts} unresolved=3 {nothing_moved}"
    expect sums([:a, :b]) == [sum_of_a, sum_of_b]
  })
}

test "sixteen slices repair the whole table" {
  with_replicas([a, b], () => {
    replies = List.filled_by(16, digit => repair("{digit.hex(1)}*"))
    expect replies[8]
      == "OK compared=17 matched=14 unresolved=1 sent=0 received=1 corrected=1 peer_corrected=0"
    expect replies[10..].all(it => it == "OK compared=1 matched=1 unresolved=0 {nothing_moved}")
    expect sums([:a, :b]) == [merged_sum, merged_sum]
  })
}

test "a star is the same as no range" {
  with_replicas([a, b], () => {
    expect send("a", "REPAIR {Member.b.address}{each(" *", "")}")
      == "OK compared=17 matched=13 unresolved=0 sent=2 received=2 corrected=2 peer_corrected=1"
    expect ask("a", "STATUS") == "OK 1 / B last=ok age=1"
  })
}

fn expect_no_call() {
  expect ask("later", "STATUS\nSUM *") == "OK 1 / B last=none age=never / {sum_of_a}"
}

test "a single word is still a peer, and the peer has to be in the list" {
  with_replicas([a, b], () => {
    expect ask("a", "REPAIR 9*\nREPAIR localhost:9000 9*\nGET fig")
      == "ERR no_peer / ERR no_peer / OK 0"
    expect_no_call()
  })
}

test "a bad range or a further word is malformed, whatever the peer" {
  with_replicas([a, b], () => {
    peer = each("127.0.0.1:9000", "localhost:9000")
    rest = each("9", "g*", "97cfbe87531abe00*", "8* 9*", "", "9* ", " 9*")
    reply = write_bytes("a", "REPAIR {peer} {rest}\n", 1s)
    expect reply.bytes() == "ERR malformed\n" and reply.is_closed()
    expect_no_call()
  })
}

test "a range with an empty peer is malformed" {
  with_replicas([a, b], () => { expect send("a", "REPAIR  9*") == "ERR malformed" })
}

test "a range's repair is refused inside a session" {
  with_replicas([a, b], () => {
    _ = send("a", begin_empty)
    expect repair("9*") == "ERR in_session"
    expect_no_call()
  })
}

test "a range's repair fails if the peer is stopped" {
  with_replicas([a], () => {
    stop(b.start_as_command())
    expect repair("9*") == "ERR peer_failed"
    expect ask("a", "STATUS") == "OK 1 / B last=peer_failed age=never"
  })
}

test "a range's repair moves nothing to or from another table" {
  with_replicas([a, Setup { ..b, flags: "--table users" }], () => {
    expect repair("9*") == "ERR wrong_table"
    expect ask("a", "STATUS") == "OK 1 / B last=wrong_table age=never"
    expect sums([:a, :b]) == [sum_of_a, sum_of_b]
  })
}

test "a range's repair counts as a session, and knows when it has called itself" {
  with_replicas([bare(:a, all_three)], () => {
    expect send("a", "REPAIR {Member.a.address} 9*") == "ERR own_peer"
    open_sessions(8)
    expect repair("9*") == "ERR busy"
  })
}

test "STATUS gives no age while a record outside the range may not have reached the peer" {
  with_replicas([a, b], () => {
    expect repair(each("9*", "04*", "abc*")).starts_with("OK ")
    expect ask("a", "STATUS") == "OK 1 / B last=ok age=never"
  })
}

test "an age goes on growing until a slice leaves none of this replica's records unresolved" {
  with_replicas([a, b], () => {
    expect repair("*").starts_with("OK ")
    wait(10s)
    load("a", ["PUT plum 2 soft", "PUT pear 3 new"])
    if each(true, false) { load("b", ["PUT a 1 only here"]) }  // in c*, where A has nothing

    expect repair("9*").starts_with("OK ")
    expect ask("a", "STATUS") == "OK 1 / B last=ok age=11"
    expect repair("0*").starts_with("OK ")
    expect ask("a", "STATUS") == "OK 1 / B last=ok age=1"
    expect ask("b", "GET plum\nGET pear") == "OK 1 / PUT plum 2 soft / OK 1 / PUT pear 3 new"
  })
}

test "a round after a slice still repairs the whole table" {
  with_replicas([a, b], () => {
    expect repair("9*").starts_with("OK ")
    expect ask("a", "SYNC") == "OK 1 / B OK corrected=1 peer_corrected=1"
    expect sums([:a, :b]) == [merged_sum, merged_sum]
  })
}

test "a peer that slips in a record from outside the range changes nothing" {
  with_replicas([a], () => {
    listen_at("peer", Member.b.port)
    _ = write_bytes("a", "REPAIR {Member.b.address} 9*\n", 1s)
    _ = heard("peer")
    _ = send("peer", sum_of_b)
    expect send("peer", "OK {parts_of(["DEL pear 2", "PUT fig 1 dry"], "*")}")
      == "SWAP 1 9*\nPUT pear 1 green"

    _ = send("peer", "OK 2\nDEL pear 2\nPUT fig 1 dry")
    expect heard("a") == "ERR peer_failed"
    expect send("a", "SUM *") == sum_of_a
  })
}

const services = [a, b].map(setup => Setup { ..setup, runs_as: :service })

test "slices can run at once from both sides, while a write arrives" {
  with_replicas(services, () => {
    connect_to("writer", Member.b.port)
    requests = [
      ("a", "REPAIR 127.0.0.1:9000 9*"),
      ("second", "REPAIR 127.0.0.1:9000 04*"),
      ("b", "REPAIR 127.0.0.1:8090 97*"),
      ("writer", "PUT fig 2 fresh"),
    ]
    replies = simulate(only: [], () => tasks.map(requests, ((name, line)) => send(name, line)))

    expect replies.all(reply => reply.starts_with("OK "))
    both = "OK 1 / DEL pear 2 / OK 1 / PUT plum 1 ripe"
    expect ask("a", "GET pear\nGET plum\nGET fig") == "{both} / OK 0"
    expect ask("b", "GET pear\nGET plum\nGET fig") == "{both} / OK 1 / PUT fig 2 fresh"
  })
}

test "whatever fails, a confirmed slice is kept, and nothing outside it moves" {
  with_replicas(services, () => {
    reply = simulate(() => repair("9*"))

    main_host().start()  // `simulate` leaves down the replicas that it killed.
    for setup in services { setup.member.connect() }
    if not reply.starts_with("OK ") { expect repair("9*").starts_with("OK ") }
    expect sums([:a, :b]) == ["OK 2:a5e39bc3ae2bfff0", sum_of_b]
  })
}
