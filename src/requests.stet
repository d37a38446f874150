// Waits for a connection's next request, in a session or not.
import server/listener { Connection }
import ./memory/room
import ./protocol { Request }

pub fn next(edit connection: Connection) -> Request {
  connection.mark_idle()  // A shutdown doesn't wait for a connection that is between requests.

  // Sessions may have to give way before the rest of a batch can be read.
  protocol.read_request(edit connection, as_batch_grows: room.make_for_write)
}
