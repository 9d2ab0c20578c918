// Runs the built server on real sockets and a real disk. Tests of behavior, races and failures are
// in src/scenes/.
//
// This starts in an empty folder, with the program's path in PROGRAM and a free port in PORT.
import exec
import io
import json
import net
import settings

// PROTOCOL.md's limits
const max_request_size = 1 << 20
const max_occupants = 10_000
const max_answers = 200
const max_value_size = 1_024
const max_merged_answers = 1_000

const family: List<Text> = ["al", "bea", "cy"]
const tablet_count = 100
const supervisor_count = 100  // besides Sue

type Client { device: Text, socket: net.Conn, unread: List<u8> = [] }

fn token(device: Str) -> Text { "{device}-0123456789abcdef" }

fn Client.new(port: net.Port, device: Str) -> Client {
  var client = Client { device, socket: net.connect("127.0.0.1", port) }
  client.ask(`{"type":"hello","token":"` + token(device) + `"}`, `"type":"welcome"`)
  client
}

fn Client.send(self, body: Str) { @socket.add(concat([u32(body.size).be_bytes(), body])) }

fn Client.receive(edit self) -> Text {
  loop {
    if @unread.be32(0) is some(size) and @unread.size >= 4 + size {
      body = @unread[4..4 + size].utf8_lossy()
      @unread.remove_range(0, 4 + size)
      return body
    }

    @unread.append(@socket.next() else panic("the server closed the connection"))
  }
}

// Sends a request, and checks that its reply contains `expected`.
fn Client.ask(edit self, request: Str, expected: Str) {
  @send(request)
  reply = @receive()
  if not reply.contains(expected) { panic("expected {expected} in {reply.first_bytes(300)}") }
}

// Pulls the whole census or an area, and checks that it has as many deltas as were pushed.
fn Client.pull_all(edit self, ledger: Ledger, prefix: Text? = none) {
  expected = if prefix is some(area) { ledger.in_area.get(area) else 0 } else { ledger.total() }
  var since = 0, received = 0
  loop {
    @send(json.object().put("type", "pull").put("since", since).put("prefix", prefix).finish())
    page = json.parse(@receive())
    received += page.at("deltas").items().count()
    since = page.at("through").int()
    if not page.at("more").bool() { break }
  }

  if received != expected { panic("{received} deltas arrived, and not {expected}") }
}

fn start_server(port: net.Port, limits: List<exec.ResourceLimit> = []) -> exec.Child {
  program = Env.get("PROGRAM") else panic("PROGRAM isn't set")
  command = exec.any_program(program, ["--listen", "127.0.0.1:{port}", "--devices", "devices.txt"])
  :started(server) = exec.start(command, exec.Start { output: :pipe, error: :inherit, limits })
    else panic("the server didn't start")
  if Exec.stream(server, :output)?.next() is none { panic("the server didn't start") }
  server
}

// Numbers and counts the script's changes, so that no step depends on how many another has made.
// `in_area` is only kept for the areas that are pulled.
type Ledger { last_seqs: Map<Text, Int> = Map(), in_area: Map<Text, Int> = Map() }

fn Ledger.total(self) -> Int { @last_seqs.values().sum() }

// Returns the request that pushes a device's next change. To resend it, send that request again.
fn Ledger.push(edit self, device: Str, change: Str, area: Str? = none) -> Text {
  if area is some(prefix) { @in_area.increment(prefix) }
  edit seq = @last_seqs.get_or_insert(device, 0)
  seq += 1
  `{"type":"push","seq":` + "{seq}" + `,"change":` + change + "}"
}

fn Client.push(edit self, edit ledger: Ledger, change: Str, expected: Str, area: Str? = none) {
  @ask(ledger.push(@device, change, area), expected)
}

fn roster(household: Str, people: List<Text>) -> Text {
  json.object().put("type", "roster").put("household", household).put("people", people).finish()
}

fn split(from: Str, into: Str, people: List<Text>) -> Text {
  json.object()
    .put("type", "split")
    .put("from", from)
    .put("into", into)
    .put("people", people)
    .finish()
}

fn answer(form: Str, answers: Map<Text, Text>) -> Text {
  json.object()
    .put("type", "answer")
    .put("form", form)
    .put("base", 0)
    .put("answers", answers)
    .finish()
}

fn merge(duplicate: Str, into: Str) -> Text {
  json.object().put("type", "merge").put("duplicate", duplicate).put("into", into).finish()
}

fn pull(form: Str) -> Text {
  json.object().put("type", "pull").put("since", 0).put("form", form).finish()
}

// How a reply to `totals` ends.
fn head_count(people: Int) -> Text { `"people":` + "{people}" + "}" }

// Every tablet has the same old roster, a split of the same people and an answer of its own.
fn racing_pushes(edit ledger: Ledger, tablets: [Text]) -> Map<Text, List<Text>> {
  var pushes = Map<Text, List<Text>>()
  for i, name in tablets {
    pushes[name] = [
      ledger.push(name, roster("h1", family)),
      ledger.push(name, split("h1", "h1/{i}", ["bea", "cy"])),
      ledger.push(name, answer("person:al", Map.of_pairs<Text, Text>([("age", "{i}")]))),
    ]
  }

  pushes
}

// Sends every tablet's pushes before it reads any reply.
fn upload_together(port: net.Port, pushes: Map<Text, List<Text>>) -> List<Text> {
  var clients = List<Client>(), acks = List<Text>()
  for name, _ in pushes { clients.push(Client(port, name)) }
  for client in clients {
    for request in pushes[client.device] { client.send(request) }
  }

  for edit client in clients {
    for _ in 0..pushes[client.device].size { acks.push(client.receive()) }
  }

  acks
}

// Sends the largest change of each kind, and reads it back in every way.
fn try_largest(edit ledger: Ledger, edit supervisor: Client, edit tablet: Client) {
  crowd = List.filled_by(max_occupants, i => "{i}".pad_start(64, 'p'))
  (first, second) = ("a".repeat(64), "b".repeat(64))
  supervisor.push(edit ledger, roster(first, crowd), `"listed"`)
  supervisor.push(edit ledger, split(first, second, crowd), `"moved"`, area: second)
  supervisor.push(edit ledger, roster(first, crowd), `"added":[]`)
  supervisor.push(edit ledger, roster(second, ["one-more"]), "household_full", area: second)

  // Quotes double in size as JSON, and the spaces fill the frame.
  form = "household:{second}"
  questions = crowd[..max_answers]
  quotes = answer(form, Map.of(questions, id => (id, `"`.repeat(max_value_size))))
  request = ledger.push(supervisor.device, quotes, area: second)
  supervisor.ask(request.pad_end(max_request_size), `"answered"`)
  letters = answer(form, Map.of(questions, id => (id, "x".repeat(max_value_size))))
  tablet.push(edit ledger, letters, questions[max_answers - 1], area: second)

  read_form = json.object().put("type", "form").put("form", form).finish()
  supervisor.ask(read_form, crowd[max_occupants - 1])
  supervisor.ask(`{"type":"conflicts"}`, `"next":`)
  supervisor.pull_all(ledger)
  tablet.pull_all(ledger, second)
}

// Short ids fit the most people in a frame. The family's are among them.
fn short_ids() -> List<Text> { List.filled_by(150_000, i => i.to_radix(36, 1)) }

// A roster's outcome could say where each one lives.
fn try_longest_lists(edit ledger: Ledger, edit tablet: Client) {
  crowd = short_ids()
  for i, people in crowd.chunks(max_occupants).list() {
    tablet.push(edit ledger, roster("{i}".pad_start(64, 'h'), people), `"listed"`)
  }

  for change in [roster("h1", crowd), split("h1", "h2", crowd), split("h1", "h1", crowd)] {
    request = ledger.push(tablet.device, change)
    for _ in 0..2 { tablet.ask(request, `"rejected"`) }
  }

  // A household's limit counts people, and not how often they're named. This nearly fills a frame.
  tablet.push(edit ledger, roster("h1", List.filled<Text>(200_000, "al")), `"listed"`)
}

// Control characters take six bytes each as JSON, which makes this the largest outcome of a merge.
fn try_largest_merge(edit ledger: Ledger, edit supervisor: Client, edit tablet: Client) {
  (duplicate, kept) = ("d".repeat(64), "e".repeat(64))
  tablet.push(edit ledger, roster("h3", [duplicate, kept]), `"listed"`, area: "h3")
  questions = List.filled_by(max_merged_answers, i => "{i}".pad_start(64, 'q'))
  for batch in questions.chunks(100) {  // Twice as many wouldn't fit in a frame.
    answers = Map.of(batch, id => (id, "{Char(1)}".repeat(max_value_size)))
    tablet.push(edit ledger, answer("person:{duplicate}", answers), `"answered"`, area: "h3")
  }

  last_question = questions[max_merged_answers - 1]
  request = ledger.push(supervisor.device, merge(duplicate, kept), area: "h3")
  for _ in 0..2 { supervisor.ask(request, last_question) }
  tablet.ask(pull("person:{kept}"), last_question)
}

// Merges all of the short ids in a chain that ends at a long one, and then names them all at once.
fn try_most_aliases(edit ledger: Ledger, port: net.Port, supervisors: [Text], edit tablet: Client) {
  kept = "k".repeat(64)
  tablet.push(edit ledger, roster("h4", [kept]), `"listed"`, area: "h4")
  crowd = short_ids()
  chain = crowd + [kept]
  var clients = List<Client>()
  for name in supervisors { clients.push(Client(port, name)) }
  for round in 0..crowd.size / clients.size {
    for i, client in clients {
      at = round * clients.size + i
      client.send(ledger.push(client.device, merge(chain[at], chain[at + 1])))
    }

    for edit client in clients {
      ack = client.receive()
      if not ack.contains(`"merged"`) { panic("a merge was rejected") }

      // How many are in that area depends on the last round's order.
      if ack.contains(kept) { ledger.in_area.increment("h4") }
    }
  }

  tablet.push(edit ledger, roster("h5", copy crowd[..max_occupants]), `"added":[]`)
  last_alias = `"` + crowd[crowd.size - 1] + `":"` + kept + `"}`
  request = ledger.push(tablet.device, split("h4", "h5", crowd), area: "h4")
  for _ in 0..2 { tablet.ask(request, last_alias) }
  tablet.ask(pull("household:h4"), last_alias)

  // The first has the largest merge, the second is spread over the journal, and the third is empty.
  for prefix in ["h3", "h4", "x/"] { tablet.pull_all(ledger, Text(prefix)) }
}

// One tablet signs in more times than the server may have files open, and closes nothing.
fn try_holding_connections(port: net.Port, keeps_sending: Bool) {
  server = start_server(port, [exec.ResourceLimit { resource: :files, soft: 1_024, hard: 1_024 }])
  var held = List<Client>()
  for i in 0..1_500 {
    held.push(Client(port, "tablet-0"))
    if not keeps_sending { continue }

    held[i].socket.add(u32(1_000).be_bytes())
    if i % 50 == 0 {
      for client in held { _ = Net.write(client.socket, " ") }  // Most have been closed.
    }
  }

  _ = Client(port, "tablet-1")
  if exec.stop(server, :kill, 10s) is not :killed(_) { panic("the server wasn't killed") }
}

fn main() {
  port = settings.port("PORT") else panic("PORT isn't set")
  tablets = List.filled_by(tablet_count, i => "tablet-{i}")
  supervisors = List.filled_by(supervisor_count, i => "supervisor-{i}")
  lines = tablets.map(name => "{name} 1 {token(name)}\n")
    + (supervisors + ["sue"]).map(name => "{name} 2 {token(name)}\n")
  io.save("devices.txt", lines.join(""))

  var ledger = Ledger {}
  pushes = racing_pushes(edit ledger, tablets)
  first_run = start_server(port)
  acks = upload_together(port, pushes)
  if acks.count(ack => ack.contains(`"moved"`)) != 1 { panic("exactly one split should happen") }
  if exec.stop(first_run, :kill, 10s) is not :killed(_) { panic("the server wasn't killed") }

  server = start_server(port)
  if upload_together(port, pushes) != acks { panic("a resend got another acknowledgment") }
  var supervisor = Client(port, "sue"), tablet = Client(port, tablets[0])
  supervisor.ask(`{"type":"totals"}`, `"households":2,"vacant":0,` + head_count(family.size))
  supervisor.send(`{"type":"conflicts"}`)
  if supervisor.receive().count(`"value"`) != tablet_count { panic("an answer was lost") }

  try_largest(edit ledger, edit supervisor, edit tablet)
  supervisor.ask(
    `{"type":"totals"}`,
    `"households":4,"vacant":1,` + head_count(family.size + max_occupants),
  )

  var busy_tablet = Client(port, tablets[1])
  try_longest_lists(edit ledger, edit busy_tablet)
  supervisor.pull_all(ledger)

  var third_tablet = Client(port, tablets[2]), fourth_tablet = Client(port, tablets[3])
  try_largest_merge(edit ledger, edit supervisor, edit third_tablet)
  try_most_aliases(edit ledger, port, supervisors, edit fourth_tablet)

  // That leaves the full household, and the one person whom each of the last two steps kept.
  supervisor.ask(`{"type":"totals"}`, head_count(max_occupants + 2))
  if exec.stop(server, :term, 10s) is not :exited(0) { panic("the server didn't stop cleanly") }

  for keeps_sending in [false, true] { try_holding_connections(port, keeps_sending) }
}
