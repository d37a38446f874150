// A session's view keeps replaced records in memory, so sessions are limited in number and length,
// and give way to clients, whichever side called.
import tasks
import server/slots
import ./memory/holds { HoldId }
import ./memory/room { GaveWay }

const session_slots = slots.Limit { name: "sessions", max_per_key: 8 }
const max_session_time = 30m

// Returns none if too many are running.
pub fn try_run<R, E>(session: fn(HoldId) -> R fails E) -> R? fails E | GaveWay {
  slots.try_run(session_slots, "", () => {
    room.run_session(hold => tasks.limit_waits(max_session_time, () => session(hold)))
  })
}
