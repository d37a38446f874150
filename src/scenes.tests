// Helpers for the tests that run the real main on a simulated network, disk and clock.
import server/scenarios { write_bytes }
import ./main as replica

pub fn with_server(scene: fn()) {
  scenarios.run(replica.main, settings: ["--listen", "127.0.0.1:8090"], scene)
}

// The replica "left" is at port 8090, and expects its peer at 9000.
pub fn with_left(scene: fn()) {
  flags: [Str] = ["--listen", "127.0.0.1:8090", "--peer", "127.0.0.1:9000"]
  scenarios.run(replica.main, settings: flags, scene)
}

// Sends a request on the named connection, which stays open. Returns the reply, which is empty if
// there wasn't one.
pub fn send(connection: Str, request: Str) -> Text {
  write_bytes(connection, "{request}\n", 50s).bytes().utf8_lossy().trim_suffix("\n")
}

// Returns what has arrived on the connection, or does within a second.
pub fn heard(connection: Str) -> Text {
  write_bytes(connection, "", 1s).bytes().utf8_lossy().trim_suffix("\n")
}

pub fn load(side: Str, lines: [Text]) {
  for batch in lines.chunks(256) {
    expect send(side, "BATCH {batch.size}\n{batch.join("\n")}").starts_with("OK ")
  }
}
