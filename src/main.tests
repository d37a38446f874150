// Reading and writing the table, as a client does.
import tasks
import server/scenarios { checkpoint, power_loss, send_sigterm, set_disk_fault, start, write_bytes }
import ./scenes { send, with_server }

with scenarios

test "a write is kept only if it's newer" {
  with_server(() => {
    expect send("a", "GET pear") == "OK 0"
    expect send("a", "PUT pear 2 ripe and green") == "OK 1"
    expect send("a", "PUT pear 1 hard") == "OK 0"
    expect send("b", "GET pear") == "OK 1\nPUT pear 2 ripe and green"

    expect send("b", "DEL pear 3") == "OK 1"
    expect send("a", "PUT pear 3 back") == "OK 0"
    expect send("a", "GET pear") == "OK 1\nDEL pear 3"
  })
}

test "a malformed line closes the connection, and the lines after it aren't run" {
  with_server(() => {
    line = each("HELLO", "", "GET", "PUT k x v", "PUT k 1 {"v".repeat(70_000)}")
    reply = write_bytes("stranger", "{line}\nPUT k 1 v\n", 1s)
    expect reply.bytes() == "ERR malformed\n"
    expect reply.is_closed()
    expect send("client", "GET k") == "OK 0"
  })
}

test "of writes that arrive at once, the newest stays" {
  with_server(() => {
    writes = ["PUT k 1 a", "DEL k 3", "PUT k 2 b"]
    replies = simulate(only: [], () => tasks.map_index(3, i => send("client-{i}", writes[i])))
    expect replies[1] == "OK 1"
    expect send("reader", "GET k") == "OK 1\nDEL k 3"
  })
}

test "a confirmed write survives a power failure" {
  with_server(() => {
    expect send("before", "PUT k 1 v") == "OK 1"
    power_loss()
    start([])
    expect send("after", "GET k") == "OK 1\nPUT k 1 v"
  })
}

test "a write that can't be saved isn't confirmed or seen" {
  with_server(() => {
    set_disk_fault(:full)
    expect send("writer", "PUT k 1 v") == "ERR not_saved"
    expect send("reader", "GET k") == "OK 0"
  })
}

test "a shutdown doesn't wait for an idle client" {
  with_server(() => {
    expect send("a", "PUT k 1 v") == "OK 1"
    since = checkpoint()
    send_sigterm()
    expect since.exit_codes() == [0]
    expect checkpoint().at - since.at < 1000
  })
}
