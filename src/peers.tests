// Which peers a replica will repair with.
import server/scenarios { checkpoint, connect_to, main_host }
import ./main as replica
import ./scenes { send }

with scenarios

const pear_sum = "OK 1:e0d2051699a557f7"
const plum_sum = "OK 1:b71b0372f85569e4"

// `--table` and the name, or nothing if the name is empty.
fn table_flags(name: Str) -> List<Text> {
  if name == "" { [] } else { ["--table", name] }
}

fn flags_of_a(name: Str) -> List<Text> {
  flags: List<Text> = ["--listen", "127.0.0.1:8090", "--peer", "127.0.0.1:9000"]
  flags + table_flags(name)
}

fn start_b(name: Str) {
  flags = "--listen 127.0.0.1:9000 --peer 127.0.0.1:8090 --data b"
  main_host().start_service("{flags} {table_flags(name).join(" ")}")
  connect_to("b", 9000)
}

// The replica "a" has a pear and "b" has a plum, and each is the other's peer.
fn with_named_pair(name_of_a: Str, name_of_b: Str, scene: fn()) {
  scenarios.run(replica.main, autostart: false, () => {
    scenarios.start(flags_of_a(name_of_a))
    start_b(name_of_b)
    expect send("a", "PUT pear 1 green") == "OK 1"
    expect send("b", "PUT plum 1 ripe") == "OK 1"
    scene()
  })
}

test "a repair with another table's replica is refused, and the log says why" {
  with_named_pair("orders", each("users", "Orders", ""), () => {
    since = checkpoint()
    expect send(each("a", "b"), "REPAIR") == "ERR wrong_table"
    expect since.was_logged("the peer has another table")
    expect send("a", "SUM *") == pear_sum
    expect send("b", "SUM *") == plum_sum
  })
}
