// The tests' own spelling of PROTOCOL.md's frames and JSON. It imports none of the server's code,
// so that a slip there isn't repeated here.
import json

// ## Frames

pub fn frame(body: Str) -> List<u8> { concat([u32(body.size).be_bytes(), body]) }

// Returns the bodies of the frames that have arrived whole.
pub fn bodies(bytes: [u8]) -> List<Text> {
  var found = List<Text>(), at = 0
  while bytes.be32(at) is some(size) and bytes.slice(at + 4, at + 4 + size) is some(body) {
    found.push(body.utf8_lossy())
    at += 4 + size
  }

  found
}

// ## Requests

pub fn hello(device: Str, mark: Str? = none) -> Text {
  request("hello", [("token", json.quote("{device}-0123456789abcdef")), ("mark", quoted(mark))])
}

pub fn push(seq: Int, change: Str, read_at: Int? = none) -> Text {
  request("push", [
    ("seq", "{seq}"),
    ("change", Text(change)),
    ("read_at", read_at.map(version => "{version}")),
  ])
}

pub fn pull(since: Int, form: Str? = none, prefix: Str? = none) -> Text {
  request("pull", [("since", "{since}"), ("form", quoted(form)), ("prefix", quoted(prefix))])
}

pub fn read_form(form: Str, cursor: Str? = none) -> Text {
  request("form", [("form", json.quote(form)), ("cursor", quoted(cursor))])
}

pub fn list_conflicts(cursor: Str? = none) -> Text {
  request("conflicts", [("cursor", quoted(cursor))])
}

pub fn read_totals(prefix: Str? = none) -> Text { request("totals", [("prefix", quoted(prefix))]) }

// Each field has its value as JSON, and is left out if that's none.
fn request(kind: Str, fields: [(Str, Text?)]) -> Text {
  var object = json.object().put("type", kind)
  for (name, value) in fields {
    if value is some(text) { object = object.raw(name, text) }
  }

  object.finish()
}

fn quoted(text: Str?) -> Text? { json.quote(try text) }

// ## Changes

pub fn roster(household: Str, people: List<Text>) -> Text {
  json.object().put("type", "roster").put("household", household).put("people", people).finish()
}

pub fn split(from: Str, into: Str, people: List<Text>) -> Text {
  json.object()
    .put("type", "split")
    .put("from", from)
    .put("into", into)
    .put("people", people)
    .finish()
}

pub fn answer(form: Str, base: Int, answers: [(Text, Text)]) -> Text {
  json.object()
    .put("type", "answer")
    .put("form", form)
    .put("base", base)
    .put("answers", Map.of_pairs(answers))
    .finish()
}

pub fn resolve(form: Str, base: Int, question: Str, value: Str) -> Text {
  json.object()
    .put("type", "resolve")
    .put("form", form)
    .put("base", base)
    .put("question", question)
    .put("value", value)
    .finish()
}

pub fn merge(duplicate: Str, into: Str) -> Text {
  json.object().put("type", "merge").put("duplicate", duplicate).put("into", into).finish()
}

pub const placeholder = `{"type":"split","from":"-","into":"-","people":[]}`

// ## Replies

pub fn is_welcome(reply: Str) -> Bool { reply.starts_with(`{"type":"welcome"`) }

pub fn is_ack(reply: Str) -> Bool { reply.starts_with(`{"type":"ack"`) }

pub fn is_error(reply: Str, code: Str) -> Bool {
  reply.starts_with(`{"type":"error","code":"` + code + `"`)
}

// The JSON of what came of a change.
pub fn outcome(ack: Str) -> Text { json.parse(ack).at("outcome").json() }

pub fn rejected(reason: Str) -> Text { `{"type":"rejected","reason":"` + reason + `"}` }

pub fn versions(deltas: Str) -> List<Int> {
  json.parse(deltas).at("deltas").items().map(delta => delta.at("version").int())
}

// The numbers of households, of vacant ones and of people.
pub fn counts(totals: Str) -> (Int, Int, Int) {
  reply = json.parse(totals)
  (reply.at("households").int(), reply.at("vacant").int(), reply.at("people").int())
}

// The JSON of each item in one of a reply's lists.
pub fn items(reply: Str, list: Str) -> List<Text> {
  json.parse(reply).at(list).items().map(item => item.json())
}

pub fn mark_of(reply: Str) -> Text {
  mark = json.parse(reply).at("mark").text()
  expect mark.size <= 128
  mark
}

// The rest of a reply that has a mark.
pub fn unmarked(reply: Str) -> Text { reply.replace(`,"mark":"` + mark_of(reply) + `"`, "") }
