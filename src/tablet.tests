// A tablet that does just what PROTOCOL.md says, for scenes that run the real server. Change the
// two together.
import json
import server/scenarios
import ./changes { Change, Edit, Resolution }
import ./ids { HouseholdId, Version }
import ./protocol { Ack, Delta, Hello, Pull, Refusal, Reply, Request }

pub const placeholder = `{"type":"split","from":"-","into":"-","people":[]}`

data Kept { change: Text, ack: Ack? = none }

pub type Tablet {
  pub readonly name: Text,
  prefix: HouseholdId?,
  log: List<Kept> = [],  // A change's seq is one more than its position.
  pub readonly deltas: List<Delta> = [],
  pub readonly through: Version = 0,
  mark: Text? = none,
  is_starting_afresh: Bool = false,
  pub readonly refused: List<Text> = [],  // what its user has been shown as malformed
  signal: Int = 0,                        // how many more frames get through, in either direction
}

type SignalDropped {}
pub type NeedsNewName {}

pub fn Tablet.new(name: Str, prefix: HouseholdId? = none) -> Tablet { Tablet { name, prefix } }

// Takes a change as JSON, which needn't be well formed.
pub fn Tablet.enter(edit self, change: Str) { @log.push(Kept { change }) }

// Plays a tablet that hasn't kept one of its acknowledged changes.
pub fn Tablet.discard(edit self, seq: Int) { @log[seq - 1].change = placeholder }

// ## A sync

// Returns whether the sync was finished before the signal dropped.
pub fn Tablet.sync_within(edit self, frames: Int) -> Bool {
  @signal = frames
  for _ in 0..@log.size + 3 {  // Each malformed change costs a connection.
    if @signal == 0 { return false }
    is_done = @connect() catch SignalDropped(_) {
      scenarios.close(@connection())
      return false
    }

    scenarios.close(@connection())
    if is_done { return true }
  }

  panic("{@name}'s tablet is stuck")
}

pub fn Tablet.sync(edit self) { expect @sync_within(10_000) }

// Returns false if it has to connect again.
fn Tablet.connect(edit self) -> Bool {
  {
    @say_hello()
    if @is_starting_afresh { @finish_starting_afresh() }
    for at in 0..@log.size {
      if @log[at].ack is not none { continue }
      @push(at) catch Refusal { code: :bad_request | :too_large, .. } {
        @refused.push(replace(edit @log[at].change, placeholder))
        return false
      }
    }

    @pull(copy @prefix)
    true
  } catch Refusal(refusal) {
    expect refusal.code is :history_changed | :seq_reused
    @start_afresh()
    false
  }
}

fn Tablet.say_hello(edit self) {
  hello = Hello { token: "{@name}-0123456789abcdef", mark: @mark }
  :welcome(welcome) = @ask(json.encode(Request.hello(hello))) else panic("hello is welcomed")
  if @log.any(kept => kept.ack is some(ack) and ack.seq > welcome.acked) { @start_afresh() }
}

fn Tablet.push(edit self, at: Int) {
  :ack(ack) = @ask(push_of(at + 1, @log[at].change)) else panic("a push gets an ack")
  @log[at].ack = ack
}

fn Tablet.pull(edit self, prefix: HouseholdId?) {
  loop {
    :deltas(page) = @ask(json.encode(Request.pull(Pull { since: @through, prefix })))
      else panic("a pull gets deltas")
    @deltas += page.deltas
    @through = page.through
    @mark = page.mark
    if not page.more { return }
  }
}

// ## Starting afresh

fn Tablet.start_afresh(edit self) {
  for edit kept in @log {
    kept.ack = none
    if without_base(kept.change) is some(change) { kept.change = json.encode(change) }
  }

  @deltas = []
  @through = 0
  @mark = none
  @is_starting_afresh = true
}

fn Tablet.finish_starting_afresh(edit self) {
  @pull(none)
  for delta in @deltas.filter(pulled => pulled.device == @name) {
    kept = @log.get(delta.seq - 1) else fail NeedsNewName {}
    if not kept.matches(json.encode(delta.change)) { fail NeedsNewName {} }
    @log[delta.seq - 1].ack = Ack { seq: delta.seq, version: delta.version, outcome: delta.outcome }
  }

  @is_starting_afresh = false
}

fn Kept.matches(self, saved: Str) -> Bool {
  @change == placeholder or saved == placeholder or without_base(@change) == without_base(saved)
}

// A change as the server would read it, but with the base 0. It's none if it's malformed.
pub fn without_base(sent: Str) -> Change? {
  request = protocol.parse(push_of(1, sent)) catch _ { return none }
  :push(push) = request else panic("it's a push")
  match push.without_repeats().change {
    :answer(answers) => :answer(Edit { ..answers, base: 0 })
    :resolve(resolution) => :resolve(Resolution { ..resolution, base: 0 })
    other => other
  }
}

// ## The connection

fn push_of(seq: Int, change: Str) -> Text {
  json.object().put("type", "push").put("seq", seq).raw("change", change).finish()
}

fn Tablet.connection(self) -> Text { "{@name}'s tablet" }

fn Tablet.use_signal(edit self) {
  if @signal == 0 { fail SignalDropped {} }
  @signal -= 1
}

fn Tablet.ask(edit self, request: Str) -> Reply {
  @use_signal()
  frame = scenarios.write_bytes(@connection(), protocol.frame(request), 10s).bytes()
  @use_signal()
  reply = json.try_decode<Reply>(frame[protocol.header_size..].utf8_lossy())
    else panic("a request gets one reply")
  if reply is :error(refusal) { fail refusal }
  reply
}
