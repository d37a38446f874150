// How this run's calls to each peer went, for STATUS. None of it is saved.
import ./failures { FailureKind }

pub shared port Status = CallHistory { note_success, note_partial_success, note_failure, standing }

pub type CallHistory { standings: Map<Text, Standing> = Map() }

pub data Standing {
  last: LastCall = :none_yet,
  latest_start: MonotonicTime? = none,  // among the calls that succeeded and delivered everything
}

pub type LastCall = none_yet | ok | failed(FailureKind)

pub fn CallHistory.new() -> CallHistory { CallHistory {} }

pub fn CallHistory.standing(self, peer: Str) -> Standing { @standings.get(peer) else Standing {} }

// Calls may overlap, so the one that ends last needn't have started last.
pub fn CallHistory.note_success(edit self, peer: Str, started: MonotonicTime) {
  spec was = (old self).standing(peer).latest_start
  claim @standing(peer).last == :ok
  claim @standing(peer).latest_start
    == if was is some(other) and other > started { was } else { some(started) }
  claim @differs_only_at(old self, peer)

  earlier = @standing(peer).latest_start else started
  @standings[peer] = Standing { last: :ok, latest_start: max(earlier, started) }
}

// The call succeeded, but left out records that the peer may lack. An age would vouch for those.
pub fn CallHistory.note_partial_success(edit self, peer: Str) {
  claim @standing(peer).last == :ok
  claim @standing(peer).latest_start == (old self).standing(peer).latest_start
  claim @differs_only_at(old self, peer)

  @standings[peer] = Standing { ..@standing(peer), last: :ok }
}

pub fn CallHistory.note_failure(edit self, peer: Str, kind: FailureKind) {
  claim @standing(peer).last == :failed(kind)
  claim @standing(peer).latest_start == (old self).standing(peer).latest_start
  claim @differs_only_at(old self, peer)

  @standings[peer] = Standing { ..@standing(peer), last: :failed(kind) }
}

spec fn CallHistory.differs_only_at(self, before: CallHistory, peer: Str) -> Bool {
  every other: Text {
    other == peer or @standings.get(other) == before.standings.get(other)
  }
}

// In whole seconds. Rounding down would vouch for writes that came after the call began.
fn Standing.age(self, now: MonotonicTime) -> Int? {
  claim (result is none) == (@latest_start is none)
  claim if result is some(seconds) and @latest_start is some(start) {
    (seconds - 1) * 1_000_000 < (now - start).micros() <= seconds * 1_000_000
  }

  started = try @latest_start
  (now - started).micros().ceil_div(1_000_000)
}

pub fn Standing.text(self, now: MonotonicTime) -> Text {
  last: Str = match @last {
    :none_yet => "none"
    :ok => "ok"
    :failed(kind) => kind.name
  }

  age: Text = if @age(now) is some(seconds) { "{seconds}" } else { "never" }
  "last={last} age={age}"
}
