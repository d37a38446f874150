// Which peers a replica will repair with.
import server/scenarios { checkpoint, connect_to, main_host }
import ./main as replica
import ./samples { newest_lines, state_of, Write }
import ./scenes { load, send }
import ./ranges

with scenarios

const pear_sum = "OK 1:e0d2051699a557f7"
const plum_sum = "OK 1:b71b0372f85569e4"

// `--table` and the name, or nothing if the name is empty.
fn table_flags(name: Str) -> List<Text> {
  if name == "" { [] } else { ["--table", name] }
}

fn flags_of_a(name: Str) -> List<Text> {
  flags: List<Text> = ["--listen", "127.0.0.1:8090", "--peer", "127.0.0.1:9000"]
  flags + table_flags(name)
}

fn start_b(name: Str) {
  flags = "--listen 127.0.0.1:9000 --peer 127.0.0.1:8090 --data b"
  main_host().start_service("{flags} {table_flags(name).join(" ")}")
  connect_to("b", 9000)
}

// The replica "a" has a pear and "b" has a plum, and each is the other's peer.
fn with_named_pair(name_of_a: Str, name_of_b: Str, scene: fn()) {
  scenarios.run(replica.main, autostart: false, () => {
    scenarios.start(flags_of_a(name_of_a))
    start_b(name_of_b)
    expect send("a", "PUT pear 1 green") == "OK 1"
    expect send("b", "PUT plum 1 ripe") == "OK 1"
    scene()
  })
}

test "a repair with another table's replica is refused, and the log says why" {
  with_named_pair("orders", each("users", "Orders", ""), () => {
    since = checkpoint()
    expect send(each("a", "b"), "REPAIR") == "ERR wrong_table"
    expect since.was_logged("the peer has another table")
    expect send("a", "SUM *") == pear_sum
    expect send("b", "SUM *") == plum_sum
  })
}

// These are nearly alike, and the first stands for no name.
const similar_names: List<Text> = ["", "orders", "Orders", "order", "orders.2", "-orders"]

type NameNumber = Int where 0 <= it < 6

fn sum_of(writes: [Write]) -> Text {
  "OK {state_of(newest_lines(writes)).summary(ranges.root).text()}"
}

test "records move just when the names are equal" (
  name_of_a: NameNumber,
  name_of_b: NameNumber,
  to_a: List<Write>,
  to_b: List<Write>,
  a_calls: Bool,
) {
  scenarios.run(replica.main, autostart: false, () => {
    scenarios.start(flags_of_a(similar_names[name_of_a]))
    start_b(similar_names[name_of_b])
    load("a", to_a.map(write => write.line()))
    load("b", to_b.map(write => write.line()))

    reply = send(if a_calls { "a" } else { "b" }, "REPAIR")
    sums = (send("a", "SUM *"), send("b", "SUM *"))
    if name_of_a == name_of_b {
      expect reply.starts_with("OK ") and sums == (sum_of(to_a + to_b), sum_of(to_a + to_b))
    } else {
      expect reply == "ERR wrong_table" and sums == (sum_of(to_a), sum_of(to_b))
    }
  })
}
