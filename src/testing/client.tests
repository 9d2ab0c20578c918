// How a scene talks to the server.
import json
import server/scenarios { close, write_bytes, write_bytes_until }
import ./wire {
  answer, bodies, counts, frame, hello, is_error, is_welcome, list_conflicts, outcome, pull, push,
  read_form, read_totals, versions,
}

// ## On a connection that the scene names

// Opens a new connection that's named after the device, and returns its last acknowledged change.
pub fn connect(device: Str) -> Int { json.parse(send(device, hello(device))).at("acked").int() }

// Sends a request on the named connection, which stays open. The reply is empty if none came.
pub fn send(connection: Str, request: Str) -> Text {
  bodies(write_bytes(connection, frame(request), 10s).bytes()).join("\n")
}

// Sends bytes that should end the connection, and returns the replies that came first.
pub fn last_words(connection: Str, bytes: [u8]) -> List<Text> {
  reply = write_bytes_until(connection, bytes, 10s, _ => false)
  expect reply.is_closed()
  bodies(reply.bytes())
}

// ## On a new connection each time

// Sends one request on a new connection.
pub fn ask(device: Str, request: Str) -> Text { ask_after_sign_in(device, _ => request) }

// Pushes a device's next change on a new connection, and returns its outcome.
pub fn upload(device: Str, change: Str) -> Text {
  outcome(ask_after_sign_in(device, acked => push(acked + 1, change)))
}

// Has Ann answer that many different questions.
pub fn fill_form(form: Str, count: Size) {
  for batch in List.filled_by<(Text, Text)>(count, i => ("q{i}", "x")).chunks(200) {
    expect upload("ann", answer(form, 0, batch)).contains(`"answered"`)
  }
}

// This has a connection of its own, so it leaves alone any that `connect` has opened.
fn ask_after_sign_in(device: Str, request: fn(Int) -> Text) -> Text {
  connection = "{device}, for one request"
  acked = json.parse(send(connection, hello(device))).at("acked").int()
  reply = send(connection, request(acked))
  close(connection)
  reply
}

// Returns the one reply that a new connection gets before it's closed.
pub fn told_to_stranger(request: Str) -> Text {
  replies = last_words("stranger", frame(request))
  close("stranger")
  expect replies.size == 1
  replies[0]
}

// Returns whether the device is welcomed. If it isn't, it has to be told why, and no more.
pub fn is_welcomed(device: Str, mark: Str) -> Bool {
  reply = write_bytes("marked", frame(hello(device, mark)) + frame(pull(0)), 10s)
  replies = bodies(reply.bytes())
  close("marked")
  if is_welcome(replies[0]) { return true }
  expect replies.size == 1 and is_error(replies[0], "history_changed") and reply.is_closed()
  false
}

// ## What the census holds

// The numbers of households, of vacant ones and of people.
pub fn totals(prefix: Str? = none) -> (Int, Int, Int) { counts(ask("sue", read_totals(prefix))) }

pub fn latest_version() -> Int { json.parse(ask("sue", list_conflicts())).at("version").int() }

pub fn home_of(person: Str) -> Text? {
  json.parse(ask("bo", read_form("person:{person}"))).at("household").opt_text()
}

// Each question on a form's first page, as in "age? ann=30 bo=31" if it's in conflict.
pub fn answers_on(form: Str) -> List<Text> {
  reply = json.parse(ask("bo", read_form(form)))
  reply.at("questions").items().map(question => {
    answers = question.at("answers")
      .items()
      .map(given => "{given.at("device").text()}={given.at("value").text()}")
    sign = if question.at("is_conflict").bool() { "?" } else { ":" }
    "{question.at("question").text()}{sign} {answers.join(" ")}"
  })
}

pub fn history_of(form: Str) -> List<Int> { versions(ask("bo", pull(0, form))) }

// Pulls the rest of an area, and returns its versions and the last page's `through`.
pub fn area(prefix: Str, since: Int = 0) -> (List<Int>, Int) {
  reply = ask("cy", pull(since, prefix: prefix))
  page = json.parse(reply)
  through = page.at("through").int()
  if not page.at("more").bool() { return (versions(reply), through) }

  (rest, last) = area(prefix, through)
  (versions(reply) + rest, last)
}
