// Follows the lines that two replicas send each other in a repair, and checks each one against
// plain copies of their tables.
import ./plain { PlainTable }

// `view` is the table as it was when the session began.
pub data Side { view: PlainTable, live: PlainTable, received: List<Text> = [], corrected: Int = 0 }

pub data Referee {
  caller: Side,
  server: Side,
  wanted: Text,  // the range that's being repaired
  compared: List<Text> = [],
  matched: List<Text> = [],
  open: Set<Text> = Set(),
  rounds: Int = 0,
  has_ended: Bool = false,
}

pub fn Referee.new(caller: [Text], server: [Text], wanted: Str) -> Referee {
  Referee { caller: side_with(PlainTable(caller)), server: side_with(PlainTable(server)), wanted }
}

fn side_with(rows: PlainTable) -> Side { Side { view: rows, live: rows } }

pub fn Side.write(edit self, lines: [Text]) { @live = PlainTable(@live.lines() + lines) }

fn Side.receive(edit self, lines: [Text]) {
  @received.extend(lines)
  @corrected += PlainTable(lines).news_for(@live).size
  @write(lines)
}

// A round is what the caller sent before it waited, and the server's replies to that.
pub fn Referee.follow(edit self, requests: Str, replies: Str) {
  @rounds += 1
  (asked, answered) = (requests.lines(), replies.lines())
  words = asked[0].split(' ').list()
  match words {
    ["BEGIN", ..] => @follow_begin(requests, replies)
    ["SPLIT", ..] => {
      expect answered.size == asked.size
      for i, request in asked { @follow_split(request, answered[i]) }
    }
    ["SWAP", count, ..] => {
      expect count == "{asked.size - 1}" and answered[0] == "OK {answered.size - 1}"
      @follow_swap(owned(words[2..]), owned(asked[1..]), owned(answered[1..]))
    }
    else => @follow_end(requests, replies)
  }
}

fn owned(words: [Str]) -> List<Text> { words.map(word => "{word}") }

fn Referee.follow_begin(edit self, request: Str, reply: Str) {
  @server.view = @server.live
  expect request == "BEGIN {@caller.view.summary("*")}"
  expect reply == "OK {@server.view.summary("*")}"
  @compare("*", @caller.view.summary("*"), @server.view.summary("*"))
}

fn Referee.follow_split(edit self, request: Str, reply: Str) {
  range = request.split(' ').list()[1]
  expect plain.overlap(range, @wanted)
  @close(range)
  (ours, theirs) = (@caller.view.part_summaries(range), @server.view.part_summaries(range))
  expect request == "SPLIT {range} {ours.join(" ")}"
  expect reply == "OK {theirs.join(" ")}"
  for i, part in plain.parts(range) { @compare(part, ours[i], theirs[i]) }
}

fn Referee.follow_swap(edit self, ranges: [Text], sent: [Text], returned: [Text]) {
  expect ranges.all(range => plain.is_inside(range, @wanted))
  for range in ranges { @close(range) }
  (ours, theirs) = (@caller.view.within(ranges), @server.view.within(ranges))
  expect sent.sorted() == ours.lines()
  expect returned.sorted() == theirs.news_for(ours)
  @server.receive(sent)
  @caller.receive(returned)
}

fn Referee.follow_end(edit self, request: Str, reply: Str) {
  expect request == "END"
  expect not @open.any(range => plain.overlap(range, @wanted))
  expect reply == "OK {@report(@server, other: @caller)}"
  expect PlainTable(@caller.received + @server.received).within(@matched).lines().is_empty()
  @has_ended = true
}

fn Referee.compare(edit self, range: Str, ours: Str, theirs: Str) {
  @compared.push(range)
  if ours == theirs { @matched.push(range) } else { @open.add(range) }
}

fn Referee.close(edit self, range: Str) {
  expect @open.has(range)
  @open.swap_remove(range)
}

fn Referee.report(self, side: Side, other: Side) -> Text {
  "compared={@compared.size} matched={@matched.size} unresolved={@open.size} "
    + "sent={other.received.size} received={side.received.size} corrected={side.corrected}"
}

// What REPAIR has to reply.
pub fn Referee.caller_report(self) -> Text {
  "OK {@report(@caller, other: @server)} peer_corrected={@server.corrected}"
}
