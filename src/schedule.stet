// Runs rounds unasked, for --every.
import tasks
import ./peers { ReplicaSet }
import ./rounds

const max_pause_seconds = 86_400

pub fn parse_pause(word: Str) -> Duration? {
  seconds = try word.parse_digits(10)
  if 1 <= seconds <= max_pause_seconds { Duration.from_seconds(seconds) } else { none }
}

// Runs a round at once, and another `pause` after each has ended, until it's canceled.
pub fn run(pause: Duration, set: ReplicaSet) {
  loop {
    // Outside of any request, running out of memory would otherwise end the process.
    tasks.isolated(() => { _ = rounds.run(set) }) catch stop {
      Log.line("a scheduled round was stopped: {stop}")
    }

    if tasks.sleep(pause) is not :woke { return }
  }
}
