// These tests run the real main on a simulated network, disk and clock.
import server/scenarios { checkpoint, send_sigterm, write_bytes }
import ./protocol

with scenarios

const device_list = """
  ann 1 ann-0123456789abcdef
  bo 1 bo-0123456789abcdef
  sue 2 sue-0123456789abcdef

  """

const arguments: [Str] = ["--listen", "127.0.0.1:8090", "--devices", "devices.txt"]

fn with_server(scenario: fn()) {
  scenarios.run(main, settings: arguments, files: [("devices.txt", device_list)], scenario)
}

fn frame(body: Str) -> List<u8> { concat([u32(body.size).be_bytes(), body]) }

// Returns the bodies of the frames that have arrived whole.
fn bodies(bytes: [u8]) -> List<Text> {
  var found = List<Text>(), at = 0
  while bytes.be32(at) is some(size) and bytes.slice(at + 4, at + 4 + size) is some(body) {
    found.push(body.utf8_lossy())
    at += 4 + size
  }

  found
}

// Sends a request on the named connection, which stays open. The reply is empty if none came.
fn send(connection: Str, request: Str) -> Text {
  bodies(write_bytes(connection, frame(request), 10s).bytes()).join("\n")
}

fn hello(device: Str) -> Text { `{"type":"hello","token":"` + device + `-0123456789abcdef"}` }

// Sends bytes that should end the connection, and returns the replies that came first.
fn last_words(connection: Str, bytes: [u8]) -> List<Text> {
  reply = scenarios.write_bytes_until(connection, bytes, 10s, _ => false)
  expect reply.is_closed()
  bodies(reply.bytes())
}

fn is_error(reply: Str, code: Str) -> Bool {
  reply.starts_with(`{"type":"error","code":"` + code + `"`)
}

// ## Signing in

test "a device is known by its token" {
  with_server(() => {
    expect send("a", hello("ann"))
      == `{"type":"welcome","device":"ann","role":"enumerator","acked":0}`
    expect send("s", hello("sue"))
      == `{"type":"welcome","device":"sue","role":"supervisor","acked":0}`
  })
}

test "a stranger is told why, and nothing more that it sent is read" {
  with_server(() => {
    for (first, code) in [
      (frame(hello("eve")), "bad_token"),
      (frame(""), "bad_request"),
      (frame(`{"type":"hello"}`), "bad_request"),
      (frame(" ".repeat(protocol.max_hello_size + 1)), "too_large"),
    ] {
      replies = last_words("stranger", first + frame(hello("ann")))
      expect replies.size == 1 and is_error(replies[0], code)
      scenarios.close("stranger")
    }
  })
}

test "a frame may arrive a byte at a time" {
  with_server(() => {
    var received = List<u8>()
    for byte in frame(hello("ann")) { received += write_bytes("a", [byte], 100ms).bytes() }
    expect bodies(received).size == 1 and bodies(received)[0].contains(`"welcome"`)
  })
}

test "a frame that's too large is refused by its header" {
  with_server(() => {
    _ = send("a", hello("ann"))
    size = each(u32(protocol.max_request_size + 1), u32.max_value())
    expect is_error(last_words("a", size.be_bytes())[0], "too_large")
  })
}

test "the server doesn't start unless each device has one role" {
  list =
    each("ann 3 ann-0123456789abcdef\n", "ann 1 ann-0123456789abcdef\nann 2 two-0123456789abcdef\n")
  scenarios.run(main, autostart: false, settings: arguments, files: [("devices.txt", list)], () => {
    since = checkpoint()
    scenarios.start([])
    expect since.exit_codes() == [2]
  })
}

test "a shutdown doesn't wait for an idle device" {
  with_server(() => {
    _ = send("a", hello("ann"))
    since = checkpoint()
    send_sigterm()
    expect since.exit_codes() == [0]
    expect checkpoint().at - since.at < 1000
  })
}
