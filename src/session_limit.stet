// A session's view keeps replaced records in memory, so sessions are limited in number and length,
// whichever side called.
import tasks
import server/slots

const session_slots = slots.Limit { name: "sessions", max_per_key: 8 }
const max_session_time = 30m

// Returns none if too many are running.
pub fn try_run<R, E>(session: fn() -> R fails E) -> R? fails E {
  slots.try_run(session_slots, "", () => tasks.limit_waits(max_session_time, session))
}
