import server/scenarios { becomes_true, checkpoint, connect_to, consistently, listen_at }
import server/scenarios { run_command, set_disk_fault, wait, write_bytes }
import ./scenes { heard, send }
import ./trio { all_three, ask, in_short, merged_sum, stop, sums, with_no_replicas, Member }

with scenarios

const only_b = "--peer 127.0.0.1:7002"
const empty_begin = "BEGIN 0:0000000000000000"

test "a schedule takes in a peer that starts late, and passes on later writes" {
  with_no_replicas(() => {
    _ = Member.c.start_with_fruit()
    _ = Member.a.start_with_fruit("{all_three} --every 1")
    wait(3s)
    _ = Member.b.start_with_fruit()
    expect becomes_true(5s, () => sums().all(sum => sum == merged_sum))

    expect send("b", "PUT kiwi 1 new") == "OK 1"
    expect becomes_true(5s, () => ask("c", "GET kiwi") == "OK 1 / PUT kiwi 1 new")
  })
}

test "the first round starts as soon as the replica listens, and STATUS covers it" {
  with_no_replicas(() => {
    for member in [Member.b, Member.c] { _ = member.start_with_fruit() }
    stop(Member.a.start_with_fruit())
    _ = Member.a.start("{all_three} --every 86400")
    expect ask("a", "STATUS")
      == "OK 3 / A last=own_peer age=never / B last=ok age=1 / C last=ok age=1"
    expect sums() == [merged_sum, merged_sum, merged_sum]
  })
}

test "without --every, nothing runs unasked" {
  with_no_replicas(() => {
    _ = Member.a.start(only_b)
    wait(50s)
    expect ask("a", "STATUS") == "OK 1 / B last=none age=never"
  })
}

test "the pause counts from the end of a scheduled round, and a SYNC doesn't move it" {
  with_no_replicas(() => {
    listen_at("silent", 7002)
    _ = Member.a.start("{only_b} --every 10")
    began = checkpoint().at
    expect heard("silent") == empty_begin
    wait(35s)
    listen_at("asked for", 7002)
    _ = write_bytes("a", "SYNC\n", 10ms)
    _ = write_bytes("asked for", "ERR wrong_table\n", 10ms)
    expect in_short(heard("a")) == "INCOMPLETE 1 / B ERR wrong_table"

    listen_at("next", 7002)
    expect write_bytes("next", "", 20s).bytes() == "{empty_begin}\n"
    expect 39_500 <= checkpoint().at - began < 40_500
  })
}

test "a SYNC and a scheduled round wait for each other" {
  with_no_replicas(() => {
    rounds_in_order = ["scheduled", "asked for", "scheduled again"]
    for name in rounds_in_order { listen_at(name, 7002) }
    _ = Member.a.start("{only_b} --every 1")
    expect heard("scheduled") == empty_begin
    _ = write_bytes("a", "SYNC\n", 1s)

    for i in 1..3 {
      expect consistently(5s, () => heard(rounds_in_order[i]) == "")
      _ = write_bytes(rounds_in_order[i - 1], "ERR wrong_table\n", 10ms)
      expect heard(rounds_in_order[i]) == empty_begin
    }

    expect in_short(heard("a")) == "INCOMPLETE 1 / B ERR wrong_table"
  })
}

test "rounds that can't save don't stop the schedule" {
  with_no_replicas(() => {
    _ = Member.a.start("{only_b} --every 5")
    _ = Member.b.start_with_fruit()
    set_disk_fault(:full)
    expect becomes_true(20s, () => ask("a", "STATUS") == "OK 1 / B last=not_saved age=never")

    set_disk_fault(:ok)
    expect becomes_true(30s, () => ask("a", "GET plum") == "OK 1 / PUT plum 1 ripe")
  })
}

// How many milliseconds A takes to exit, while these requests are waiting.
fn time_to_shut_down(flags: Str, request: Str, request_count: Size) -> Int {
  process = Member.a.start("{all_three} {flags}")
  for i in 0..request_count {
    connect_to("operator-{i}", 7001)
    expect write_bytes("operator-{i}", "{request}\n", 1s).bytes() == ""
  }

  began = checkpoint().at
  process.signal(:term)
  expect process.wait_for_exit(60s) == 0
  checkpoint().at - began
}

test "a round doesn't make shutdown slower than a REPAIR does" {
  with_no_replicas(() => {
    for member in [Member.b, Member.c] { listen_at("silent {member.name}", member.port) }
    with_repair = time_to_shut_down("", "REPAIR 127.0.0.1:7002", 1)
    (flags, sync_count) = each(("", 2), ("--every 1", 1), ("--every 1", 0))
    expect time_to_shut_down(flags, "SYNC", sync_count) <= with_repair
  })
}

test "--every takes 1 to 86,400 whole seconds, and needs a peer" {
  with_no_replicas(() => {
    bad_value = each("0", "86401", "1.5", "-1", "1s", "''", "99999999999999999999")
    flags = each("{only_b} --every {bad_value}", "--every 60")
    result = run_command("--listen 127.0.0.1:7001 {flags}")
    expect result.exit_code == 2 and result.stdout == "" and result.stderr.contains("--every")
  })
}
