import server/scenarios { becomes_true, checkpoint, connect_to, consistently, listen_at }
import server/scenarios { run_command, set_disk_fault, wait, write_bytes }
import ./fruit { fruit_on, merged_sum }
import ./scenes { all_three, ask, bare, begin_empty, heard, in_short, only_b, send, stop, sums }
import ./scenes { trio, with_replicas, Member }

with scenarios

test "a schedule takes in a peer that starts late, and passes on later writes" {
  with_replicas([fruit_on(:c), fruit_on(:a, "{all_three} --every 1")], () => {
    wait(3s)
    fruit_on(:b).start()
    expect becomes_true(5s, () => sums(trio).all(sum => sum == merged_sum))

    expect send("b", "PUT kiwi 1 new") == "OK 1"
    expect becomes_true(5s, () => ask("c", "GET kiwi") == "OK 1 / PUT kiwi 1 new")
  })
}

test "the first round starts as soon as the replica listens, and STATUS covers it" {
  with_replicas([fruit_on(:b), fruit_on(:c)], () => {
    stop(fruit_on(:a).start_as_command())
    bare(:a, "{all_three} --every 86400").start()
    expect ask("a", "STATUS")
      == "OK 3 / A last=own_peer age=never / B last=ok age=1 / C last=ok age=1"
    expect sums(trio) == [merged_sum, merged_sum, merged_sum]
  })
}

test "a scheduled round gives the table's name, and only repairs with a peer that shares it" {
  (flags, found, standing) = each(
    ("--table orders", "OK 1 / PUT plum 1 ripe", "last=ok age="),
    ("--table users", "OK 0", "last=wrong_table age=never"),
    ("", "OK 0", "last=wrong_table age=never"),
  )
  with_replicas([fruit_on(:b, flags), bare(:a, "{only_b} --table orders --every 1")], () => {
    wait(3s)
    expect ask("a", "GET plum") == found
    expect ask("a", "STATUS").starts_with("OK 1 / B {standing}")
  })
}

test "without --every, nothing runs unasked" {
  with_replicas([bare(:a, only_b)], () => {
    wait(50s)
    expect ask("a", "STATUS") == "OK 1 / B last=none age=never"
  })
}

test "the pause counts from the end of a scheduled round, and a SYNC doesn't move it" {
  with_replicas([], () => {
    listen_at("silent", 9000)
    bare(:a, "{only_b} --every 10").start()
    began = checkpoint().at
    expect heard("silent") == begin_empty
    wait(35s)
    listen_at("asked for", 9000)
    _ = write_bytes("a", "SYNC\n", 10ms)
    _ = write_bytes("asked for", "ERR wrong_table\n", 10ms)
    expect in_short(heard("a")) == "INCOMPLETE 1 / B ERR wrong_table"

    listen_at("next", 9000)
    expect write_bytes("next", "", 20s).bytes() == "{begin_empty}\n"
    expect 39_500 <= checkpoint().at - began < 40_500
  })
}

test "a SYNC and a scheduled round wait for each other" {
  with_replicas([], () => {
    rounds_in_order = ["scheduled", "asked for", "scheduled again"]
    for name in rounds_in_order { listen_at(name, 9000) }
    bare(:a, "{only_b} --every 1").start()
    expect heard("scheduled") == begin_empty
    _ = write_bytes("a", "SYNC\n", 1s)

    for i in 1..3 {
      expect consistently(5s, () => heard(rounds_in_order[i]) == "")
      _ = write_bytes(rounds_in_order[i - 1], "ERR wrong_table\n", 10ms)
      expect heard(rounds_in_order[i]) == begin_empty
    }

    expect in_short(heard("a")) == "INCOMPLETE 1 / B ERR wrong_table"
  })
}

test "rounds that can't save don't stop the schedule" {
  with_replicas([bare(:a, "{only_b} --every 5"), fruit_on(:b)], () => {
    set_disk_fault(:full)
    expect becomes_true(20s, () => ask("a", "STATUS") == "OK 1 / B last=not_saved age=never")

    set_disk_fault(:ok)
    expect becomes_true(30s, () => ask("a", "GET plum") == "OK 1 / PUT plum 1 ripe")
  })
}

// How many milliseconds A takes to exit, while these requests are waiting.
fn time_to_shut_down(flags: Str, request: Str, request_count: Size) -> Int {
  process = bare(:a, "{all_three} {flags}").start_as_command()
  for i in 0..request_count {
    connect_to("operator-{i}", Member.a.port)  // This closes any from an earlier run.
    expect write_bytes("operator-{i}", "{request}\n", 1s).bytes() == ""
  }

  began = checkpoint().at
  process.signal(:term)
  expect process.wait_for_exit(60s) == 0
  checkpoint().at - began
}

test "a round doesn't make shutdown slower than a REPAIR does" {
  with_replicas([], () => {
    for member in [Member.b, Member.c] { listen_at("silent {member.name}", member.port) }
    with_repair = time_to_shut_down("", "REPAIR 127.0.0.1:9000", 1)
    (flags, sync_count) = each(("", 2), ("--every 1", 1), ("--every 1", 0))
    expect time_to_shut_down(flags, "SYNC", sync_count) <= with_repair
  })
}

test "--every takes 1 to 86,400 whole seconds, and needs a peer" {
  with_replicas([], () => {
    bad_value = each("0", "86401", "1.5", "-1", "1s", "''", "99999999999999999999")
    flags = each("{only_b} --every {bad_value}", "--every 60")
    result = run_command("--listen 127.0.0.1:8090 {flags}")
    expect result.exit_code == 2 and result.stdout == "" and result.stderr.contains("--every")
  })
}
