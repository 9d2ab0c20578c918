// Who is let in, and what a stranger can learn.
import json
import random
import server/scenarios { checkpoint, close }
import ../devices
import ../protocol
import ../testing/client { connect, last_words, send, told_to_stranger }
import ../testing/server {
  device_list, restart_after_power_loss, with_conflict, with_devices, with_household, with_server,
}
import ../testing/wire {
  frame, hello, is_ack, is_error, list_conflicts, pull, push, read_form, roster,
}

with scenarios

test "a device is known by its token" {
  with_server(() => {
    expect send("a", hello("ann"))
      == `{"type":"welcome","device":"ann","role":"enumerator","acked":0}`
    expect send("s", hello("sue"))
      == `{"type":"welcome","device":"sue","role":"supervisor","acked":0}`
  })
}

test "a stranger is told why, and nothing more that it sent is read" {
  with_server(() => {
    for (first, code) in [
      (frame(hello("eve")), "bad_token"),
      (frame(push(1, roster("h1", ["al"]))), "bad_request"),
      (frame(""), "bad_request"),
      (frame(`{"type":"hello"}`), "bad_request"),
      (frame(" ".repeat(protocol.max_hello_size + 1)), "too_large"),
    ] {
      replies = last_words("stranger", first + frame(hello("ann")))
      expect replies.size == 1 and is_error(replies[0], code)
      close("stranger")
    }
  })
}

test "only a whole token signs in, and no token is ever sent, logged or saved" {
  with_conflict(() => {
    since = checkpoint()
    secret = "0123456789abcdef"
    for guess in ["", "sue", "sue-", "sue-0123456789abcde", "sue-{secret}0", "SUE-{secret}"] {
      request = json.object().put("type", "hello").put("token", guess).finish()
      expect told_to_stranger(request)
        == `{"type":"error","code":"bad_token","detail":"no device has this token"}`
    }

    for request in [pull(0), list_conflicts(), read_form("person:al"), hello("sue")] {
      expect not send("bo", request).contains(secret)
    }

    expect not since.was_logged(secret) and scenarios.count_writes_containing(secret) == 0
  })
}

test "what a stranger is told doesn't depend on the census" {
  with_server(() => {
    requests = [
      hello("eve"),
      hello("eve", "nonsense"),
      pull(0),
      pull(1),
      read_form("person:al"),
      list_conflicts(),
      push(1, roster("h1", ["al"])),
    ]
    while_empty = requests.map(request => told_to_stranger(request))
    _ = connect("ann")
    expect is_ack(send("ann", push(1, roster("h1", ["al"]))))
    expect requests.map(request => told_to_stranger(request)) == while_empty
  })
}

test "a device keeps its place under a new token, and the old one stops working" {
  with_household(() => {
    scenarios.write_file("devices.txt", "sue 1 new-0123456789abcdef\n")
    restart_after_power_loss()
    expect is_error(last_words("old", frame(hello("sue")))[0], "bad_token")
    expect send("new", hello("new"))
      == `{"type":"welcome","device":"sue","role":"enumerator","acked":1}`
  })
}

// ## The device file

test "the server doesn't start unless each device has one role" {
  list =
    each("ann 3 ann-0123456789abcdef\n", "ann 1 ann-0123456789abcdef\nann 2 two-0123456789abcdef\n")
  with_devices(list, since => { expect since.exit_codes() == [2] })
}

test "a token with an unknown role stops the server, even if its device has a good one too" {
  (name, role) = each<(Text, Int)>(("sue", 0), ("sue", 3), ("ann", 0))
  line = "{name} {role} new-0123456789abcdef\n"
  with_devices(each(line + device_list, device_list + line), since => {
    expect since.exit_codes() == [2] and since.was_logged("the device {name} needs role 1 or 2")
  })
}

test "a token signs in with just the role on its line, or else the server doesn't start" (
  seed: u64,
) {
  odd: List<Text> = ["0", "3", "12", "-1", "2.0", "admin", "9".repeat(30), ""]
  var rng = random.new(seed), lines = List<(Text, Text)>(), list: Text = "# name role token\n\n"
  for i in 0..=rng.below(4) {
    name: Text = if rng.below(2) == 0 { "ann" } else { "supervisor-of-the-north" }
    role = if rng.below(4) == 0 { odd[rng.below(odd.size)] } else { "{1 + rng.below(2)}" }
    lines.push((name, role))
    list += "{name}\t{role} t{i}-0123456789abcdef\r\n"
  }

  with_devices(list, since => {
    if lines.first_where(((_, role)) => role is not "1" | "2") is some((name, _)) {
      expect since.exit_codes() == [2] and since.was_logged("the device {name} needs role 1 or 2")
    } else if lines.any(one => lines.any(other => one.0 == other.0 and one.1 != other.1)) {
      expect since.exit_codes() == [2] and since.was_logged("has two roles")
    } else {
      for i, (name, role) in lines {
        welcome = json.parse(send("t{i}", hello("t{i}")))
        expect welcome.at("device").text() == name
        expect welcome.at("role").text() == if role == "1" { "enumerator" } else { "supervisor" }
      }
    }

    expect not since.was_logged("0123456789abcdef")
  })
}

test "a line that begins with its token stops the server, and the token isn't logged as a name" {
  with_devices("sue-0123456789abcdef{each("", " 2", " sue", " sue 2")}\n", since => {
    expect since.exit_codes() == [2] and not since.was_logged("0123456789abcdef")
  })
}

test "a device with two roles is refused, however its name is padded" {
  with_devices("{each(" ", "\r", "\u{c}")}sue 1 new-0123456789abcdef\n" + device_list, since => {
    expect since.exit_codes() == [2] and since.was_logged("the device sue has two roles")
  })
}

test "a device may have several tokens with one role" {
  with_devices(device_list + "sue 2 new-0123456789abcdef\n", _ => {
    for token in ["sue", "new"] {
      expect send(token, hello(token))
        == `{"type":"welcome","device":"sue","role":"supervisor","acked":0}`
    }
  })
}
