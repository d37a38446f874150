// Helpers for the tests that run the real main on a simulated network, disk and clock.
import server/scenarios { write_bytes }
import ./main as replica

pub fn with_server(scene: fn()) {
  scenarios.run(replica.main, settings: ["--listen", "127.0.0.1:8090"], scene)
}

// Sends a request on the named connection, which stays open. Returns the reply, which is empty if
// there wasn't one.
pub fn send(connection: Str, request: Str) -> Text {
  write_bytes(connection, "{request}\n", 50s).bytes().utf8_lossy().trim_suffix("\n")
}
