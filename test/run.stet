// Runs the built server on real sockets and a real disk. Tests of behavior, races and failures are
// in src/scenes/.
//
// This starts in an empty folder, with the program's path in PROGRAM and a free port in PORT.
import exec
import io
import json
import net
import settings

const tablet_count = 100
const supervisor_count = 100  // besides Sue

type Client { socket: net.Conn, unread: List<u8> = [] }

fn token(device: Str) -> Text { "{device}-0123456789abcdef" }

fn Client.new(port: net.Port, device: Str) -> Client {
  var client = Client { socket: net.connect("127.0.0.1", port) }
  client.ask(`{"type":"hello","token":"` + token(device) + `"}`, `"type":"welcome"`)
  client
}

fn Client.send(self, body: Str) { @socket.add(concat([u32(body.size).be_bytes(), body])) }

fn Client.receive(edit self) -> Text {
  loop {
    if @unread.be32(0) is some(size) and @unread.size >= 4 + size {
      body = @unread[4..4 + size].utf8_lossy()
      @unread.remove_range(0, 4 + size)
      return body
    }

    @unread.append(@socket.next() else panic("the server closed the connection"))
  }
}

// Sends a request, and checks that its reply contains `expected`.
fn Client.ask(edit self, request: Str, expected: Str) {
  @send(request)
  reply = @receive()
  if not reply.contains(expected) { panic("expected {expected} in {reply.first_bytes(300)}") }
}

// Pulls the whole census or an area, and checks how many deltas arrive.
fn Client.pull_all(edit self, expected: Int, prefix: Text? = none) {
  var since = 0, received = 0
  loop {
    @send(json.object().put("type", "pull").put("since", since).put("prefix", prefix).finish())
    page = json.parse(@receive())
    received += page.at("deltas").items().count()
    since = page.at("through").int()
    if not page.at("more").bool() { break }
  }

  if received != expected { panic("{received} deltas arrived") }
}

fn start_server(port: net.Port, limits: List<exec.ResourceLimit> = []) -> exec.Child {
  program = Env.get("PROGRAM") else panic("PROGRAM isn't set")
  command = exec.any_program(program, ["--listen", "127.0.0.1:{port}", "--devices", "devices.txt"])
  :started(server) = exec.start(command, exec.Start { output: :pipe, error: :inherit, limits })
    else panic("the server didn't start")
  if Exec.stream(server, :output)?.next() is none { panic("the server didn't start") }
  server
}

fn push(seq: Int, change: Str) -> Text {
  `{"type":"push","seq":` + "{seq}" + `,"change":` + change + "}"
}

fn roster(household: Str, people: List<Text>) -> Text {
  json.object().put("type", "roster").put("household", household).put("people", people).finish()
}

fn split(from: Str, into: Str, people: List<Text>) -> Text {
  json.object()
    .put("type", "split")
    .put("from", from)
    .put("into", into)
    .put("people", people)
    .finish()
}

fn answer(form: Str, answers: Map<Text, Text>) -> Text {
  json.object()
    .put("type", "answer")
    .put("form", form)
    .put("base", 0)
    .put("answers", answers)
    .finish()
}

fn merge(duplicate: Str, into: Str) -> Text {
  json.object().put("type", "merge").put("duplicate", duplicate).put("into", into).finish()
}

// Every tablet uploads the same old roster, the same split and an answer of its own, all at once.
fn upload_together(port: net.Port, tablets: [Text]) -> List<Text> {
  var clients = List<Client>(), acks = List<Text>()
  for name in tablets { clients.push(Client(port, name)) }
  for i, client in clients {
    client.send(push(1, roster("h1", ["al", "bea", "cy"])))
    client.send(push(2, split("h1", "h1/{i}", ["bea", "cy"])))
    client.send(push(3, answer("person:al", Map.of_pairs<Text, Text>([("age", "{i}")]))))
  }

  for edit client in clients {
    for _ in 0..3 { acks.push(client.receive()) }
  }

  acks
}

// Sends the largest change of each kind, and reads it back in every way.
fn try_largest(edit supervisor: Client, edit tablet: Client) {
  crowd = List.filled_by(10_000, i => "{i}".pad_start(64, 'p'))
  (first, second) = ("a".repeat(64), "b".repeat(64))
  supervisor.ask(push(1, roster(first, crowd)), `"listed"`)
  supervisor.ask(push(2, split(first, second, crowd)), `"moved"`)
  supervisor.ask(push(3, roster(first, crowd)), `"added":[]`)
  supervisor.ask(push(4, roster(second, ["one-more"])), "household_full")

  // Quotes double in size as JSON, and the spaces fill the frame.
  form = "household:{second}"
  for_supervisor = Map.of(crowd[..200], id => (id, `"`.repeat(1_024)))
  supervisor.ask(push(5, answer(form, for_supervisor)).pad_end(1 << 20), `"answered"`)
  tablet.ask(push(4, answer(form, Map.of(crowd[..200], id => (id, "x".repeat(1_024))))), crowd[199])

  supervisor.ask(json.object().put("type", "form").put("form", form).finish(), crowd[9_999])
  supervisor.ask(`{"type":"conflicts"}`, `"next":`)
  supervisor.pull_all(3 * tablet_count + 6)
  tablet.pull_all(4, second)
}

// Short ids fit the most people in a frame.
fn short_ids() -> List<Text> { List.filled_by(150_000, i => i.to_radix(36, 1)) }

// A roster's outcome could say where each one lives.
fn try_longest_lists(edit tablet: Client) {
  crowd = short_ids()
  var seq = 3
  for people in crowd.chunks(10_000) {
    seq += 1
    tablet.ask(push(seq, roster("{seq}".pad_start(64, 'h'), people)), `"listed"`)
  }

  for change in [roster("h1", crowd), split("h1", "h2", crowd), split("h1", "h1", crowd)] {
    seq += 1
    for _ in 0..2 { tablet.ask(push(seq, change), `"rejected"`) }
  }

  // A household's limit counts people, and not how often they're named.
  tablet.ask(push(seq + 1, roster("h1", List.filled<Text>(200_000, "al"))), `"listed"`)
}

// Control characters take six bytes each as JSON, which makes this the largest outcome of a merge.
fn try_largest_merge(edit supervisor: Client, edit tablet: Client) {
  (duplicate, kept) = ("d".repeat(64), "e".repeat(64))
  tablet.ask(push(4, roster("h3", [duplicate, kept])), `"listed"`)
  questions = List.filled_by(1_000, i => "{i}".pad_start(64, 'q'))
  for i, batch in questions.chunks(100).list() {
    answers = Map.of(batch, id => (id, "{Char(1)}".repeat(1_024)))
    tablet.ask(push(5 + i, answer("person:{duplicate}", answers)), `"answered"`)
  }

  for _ in 0..2 {
    supervisor.ask(push(6, merge(duplicate, kept)), questions[999])
  }

  tablet.ask(pull("person:{kept}"), questions[999])
}

fn pull(form: Str) -> Text {
  json.object().put("type", "pull").put("since", 0).put("form", form).finish()
}

// Merges all of the short ids in a chain that ends at a long one, and then names them all at once.
fn try_most_aliases(port: net.Port, supervisors: [Text], edit tablet: Client) {
  kept = "k".repeat(64)
  tablet.ask(push(4, roster("h4", [kept])), `"listed"`)
  crowd = short_ids()
  chain = crowd + [kept]
  var clients = List<Client>(), into_kept = 0
  for name in supervisors { clients.push(Client(port, name)) }
  for round in 0..crowd.size / clients.size {
    for i, client in clients {
      at = round * clients.size + i
      client.send(push(round + 1, merge(chain[at], chain[at + 1])))
    }

    for edit client in clients {
      ack = client.receive()
      if not ack.contains(`"merged"`) { panic("a merge was rejected") }
      if ack.contains(kept) { into_kept += 1 }  // How many depends on the last round's order.
    }
  }

  tablet.ask(push(5, roster("h5", copy crowd[..10_000])), `"added":[]`)
  last_alias = `"` + crowd[crowd.size - 1] + `":"` + kept + `"}`
  for _ in 0..2 { tablet.ask(push(6, split("h4", "h5", crowd)), last_alias) }
  tablet.ask(pull("household:h4"), last_alias)

  // The first has the largest merge, the second is spread over the journal, and the third is empty.
  for (prefix, count) in [("h3", 12), ("h4", into_kept + 2), ("x/", 0)] {
    tablet.pull_all(count, Text(prefix))
  }
}

// One tablet signs in more times than the server may have files open, and closes nothing.
fn try_holding_connections(port: net.Port, keeps_sending: Bool) {
  server = start_server(port, [exec.ResourceLimit { resource: :files, soft: 1_024, hard: 1_024 }])
  var held = List<Client>()
  for i in 0..1_500 {
    held.push(Client(port, "tablet-0"))
    if not keeps_sending { continue }

    held[i].socket.add(u32(1_000).be_bytes())
    if i % 50 == 0 {
      for client in held { _ = Net.write(client.socket, " ") }  // Most have been closed.
    }
  }

  _ = Client(port, "tablet-1")
  if exec.stop(server, :kill, 10s) is not :killed(_) { panic("the server wasn't killed") }
}

fn main() {
  port = settings.port("PORT") else panic("PORT isn't set")
  tablets = List.filled_by(tablet_count, i => "tablet-{i}")
  supervisors = List.filled_by(supervisor_count, i => "supervisor-{i}")
  lines = tablets.map(name => "{name} 1 {token(name)}\n")
    + (supervisors + ["sue"]).map(name => "{name} 2 {token(name)}\n")
  io.save("devices.txt", lines.join(""))

  first_run = start_server(port)
  acks = upload_together(port, tablets)
  if acks.count(ack => ack.contains(`"moved"`)) != 1 { panic("exactly one split should happen") }
  if exec.stop(first_run, :kill, 10s) is not :killed(_) { panic("the server wasn't killed") }

  server = start_server(port)
  if upload_together(port, tablets) != acks { panic("a resend got another acknowledgment") }
  var supervisor = Client(port, "sue"), tablet = Client(port, tablets[0])
  supervisor.ask(`{"type":"totals"}`, `"households":2,"vacant":0,"people":3}`)
  supervisor.send(`{"type":"conflicts"}`)
  if supervisor.receive().count(`"value"`) != tablet_count { panic("an answer was lost") }

  try_largest(edit supervisor, edit tablet)
  supervisor.ask(`{"type":"totals"}`, `"households":4,"vacant":1,"people":10003}`)

  var busy_tablet = Client(port, tablets[1])
  try_longest_lists(edit busy_tablet)
  supervisor.pull_all(3 * tablet_count + 6 + 19)

  var third_tablet = Client(port, tablets[2]), fourth_tablet = Client(port, tablets[3])
  try_largest_merge(edit supervisor, edit third_tablet)
  try_most_aliases(port, supervisors, edit fourth_tablet)
  supervisor.ask(`{"type":"totals"}`, `"people":10002}`)
  if exec.stop(server, :term, 10s) is not :exited(0) { panic("the server didn't stop cleanly") }

  for keeps_sending in [false, true] { try_holding_connections(port, keeps_sending) }
}
