// Repair sessions, in which the test plays the calling peer.
import server/scenarios
import ./samples { range, state_of }
import ./scenes { send, with_server }

with scenarios

const begin_empty = "BEGIN 0:0000000000000000"

// The summaries that a table of these lines has for a range's parts.
fn parts_of(lines: [Text], word: Str) -> Text {
  copy_of_table = state_of(lines)
  range(word).parts().map(part => copy_of_table.summary(part).text()).join(" ")
}

test "a session's view stays as it began while writes arrive" {
  with_server(() => {
    expect send("writer", "PUT a 1 x") == "OK 1"
    expect send("peer", begin_empty) == send("writer", "SUM *")
    expect send("writer", "BATCH 2\nDEL a 2\nPUT b 1 y") == "OK 2"

    expect send("peer", "SPLIT * {parts_of([], "*")}") == "OK {parts_of(["PUT a 1 x"], "*")}"
    expect send("peer", "END") == "OK compared=17 matched=15 unresolved=1"
    expect send("peer", "GET a") == "OK 1\nDEL a 2"
  })
}

test "a request at the wrong time is refused, and the connection goes on" {
  with_server(() => {
    expect send("peer", "END") == "ERR no_session"
    expect send("peer", begin_empty) == "OK 0:0000000000000000"
    expect send("peer", begin_empty) == "ERR in_session"
    expect send("peer", "GET a") == "ERR in_session"
    expect send("peer", "SPLIT * {parts_of([], "*")}") == "ERR not_open"
    expect send("peer", "END") == "OK compared=1 matched=1 unresolved=0"
  })
}

test "a step with a bad summary is malformed" {
  with_server(() => {
    request =
      each("BEGIN 1", "BEGIN 1:00", "BEGIN -1:0000000000000000", "SPLIT * 0:0000000000000000")
    expect send("peer", request) == "ERR malformed"
  })
}
