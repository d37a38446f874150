// Reading and writing the table, as a client does.
import tasks
import server/scenarios { checkpoint, power_loss, send_sigterm, set_disk_fault, start, write_bytes }
import ./scenes { send, with_server }

with scenarios

test "a write is kept only if it's newer" {
  with_server(() => {
    expect send("a", "GET pear") == "OK 0"
    expect send("a", "PUT pear 2 ripe and green") == "OK 1"
    expect send("a", "PUT pear 1 hard") == "OK 0"
    expect send("b", "GET pear") == "OK 1\nPUT pear 2 ripe and green"

    expect send("b", "DEL pear 3") == "OK 1"
    expect send("a", "PUT pear 3 back") == "OK 0"
    expect send("a", "GET pear") == "OK 1\nDEL pear 3"
  })
}

test "a line may end in CR and LF, a version have leading zeros, and a range be in capitals" {
  with_server(() => {
    expect send("a", "PUT pear 007 green\r") == "OK 1"
    expect send("a", "GET pear\r") == "OK 1\nPUT pear 7 green"
    for range in ["97CF*", "97cf*"] { expect send("a", "SUM {range}") == "OK 1:24961ae574305e20" }
  })
}

test "a malformed line closes the connection, and the lines after it aren't run" {
  with_server(() => {
    line = each("HELLO", "", "GET", "PUT k x v", "PUT k 1 {"v".repeat(70_000)}")
    reply = write_bytes("stranger", "{line}\nPUT k 1 v\n", 1s)
    expect reply.bytes() == "ERR malformed\n"
    expect reply.is_closed()
    expect send("client", "GET k") == "OK 0"
  })
}

test "of writes that arrive at once, the newest stays" {
  with_server(() => {
    writes = ["PUT k 1 a", "DEL k 3", "PUT k 2 b"]
    replies = simulate(only: [], () => tasks.map_index(3, i => send("client-{i}", writes[i])))
    expect replies[1] == "OK 1"
    expect send("reader", "GET k") == "OK 1\nDEL k 3"
  })
}

test "a confirmed write survives a power failure" {
  with_server(() => {
    expect send("before", "PUT k 1 v") == "OK 1"
    power_loss()
    start([])
    expect send("after", "GET k") == "OK 1\nPUT k 1 v"
  })
}

test "a write that can't be saved isn't confirmed or seen" {
  with_server(() => {
    set_disk_fault(:full)
    expect send("writer", "PUT k 1 v") == "ERR not_saved"
    expect send("reader", "GET k") == "OK 0"
  })
}

test "a shutdown doesn't wait for an idle client" {
  with_server(() => {
    expect send("a", "PUT k 1 v") == "OK 1"
    since = checkpoint()
    send_sigterm()
    expect since.exit_codes() == [0]
    expect checkpoint().at - since.at < 1000
  })
}

test "a batch counts the records that were kept" {
  with_server(() => {
    expect send("a", "BATCH 0") == "OK 0"
    expect send("a", "BATCH 3\nPUT a 2 new\nPUT a 1 old\nDEL b 1") == "OK 2"
    expect send("a", "GET a\nGET b") == "OK 1\nPUT a 2 new\nOK 1\nDEL b 1"
  })
}

test "a batch that's too large or has a bad line saves nothing" {
  with_server(() => {
    request = each("BATCH 257\nPUT a 1 v", "BATCH 3\nPUT a 1 v\nGET a\nPUT a 2 v")
    expect send("writer", request) == "ERR malformed"
    expect send("reader", "GET a") == "OK 0"
  })
}

test "whatever fails, a batch is saved whole or not at all, and a confirmed one is kept" {
  with_server(() => {
    reply = simulate(() => send("writer", "BATCH 2\nPUT a 1 v\nDEL b 1"))

    found = send("reader", "GET a\nGET b")
    was_saved = found == "OK 1\nPUT a 1 v\nOK 1\nDEL b 1"
    was_dropped = found == "OK 0\nOK 0"
    expect (was_saved and reply != "ERR not_saved") or (was_dropped and reply != "OK 2")
  })
}

test "a range's summary covers its rows and markers, and survives a restart" {
  with_server(() => {
    expect send("before", "BATCH 3\nPUT abc 1 old\nDEL k 1\nPUT abc 2 new") == "OK 3"
    power_loss()
    start([])
    expect send("after", "SUM *") == "OK 2:7c1b2ba5bf66f836"
    expect send("after", "SUM ba7816*") == "OK 1:0976f8accc03bffc"
    expect send("after", "SUM 0*") == "OK 0:0000000000000000"
  })
}
