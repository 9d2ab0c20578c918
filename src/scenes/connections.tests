// How connections carry frames, when they end, and who gets one when they're scarce.
import random
import tasks
import server/listener
import server/saved_state
import server/scenarios { checkpoint, close, send_sigterm, set_disk_fault, wait, write_bytes }
import ../devices
import ../protocol
import ../seats
import ../state { database }
import ../talk
import ../testing/client { ask, connect, is_welcomed, last_words, send, told_to_stranger }
import ../testing/server { device_list, with_server }
import ../testing/wire {
  answer, bodies, frame, hello, is_ack, is_error, is_welcome, outcome, pull, push, roster, split,
  versions,
}

with scenarios

// ## Frames and timeouts

test "a frame may arrive a byte at a time" {
  with_server(() => {
    var received = List<u8>()
    for byte in frame(hello("ann")) { received += write_bytes("a", [byte], 100ms).bytes() }
    expect bodies(received).size == 1 and bodies(received)[0].contains(`"welcome"`)
  })
}

test "a frame that's too large is refused by its header" {
  with_server(() => {
    _ = send("a", hello("ann"))
    size = each(u32(protocol.max_request_size + 1), u32.max_value())
    expect is_error(last_words("a", size.be_bytes())[0], "too_large")
  })
}

test "a connection is closed after five silent minutes, or one in the middle of a frame" {
  with_server(() => {
    (sent, limit) = each<(Size, Duration)>((0, 5m), (2, 1m), (6, 1m))
    _ = connect("ann")
    expect not write_bytes("ann", frame(pull(0))[..sent], limit - 5s).is_closed()
    expect write_bytes("ann", [], 10s).is_closed()
  })
}

test "a shutdown doesn't wait for an idle device" {
  with_server(() => {
    _ = send("a", hello("ann"))
    since = checkpoint()
    send_sigterm()
    expect since.exit_codes() == [0]
    expect checkpoint().at - since.at < 1000
  })
}

// ## A full server

const slot_count = 12  // more than one device may keep

// The real main has room for thousands of connections.
fn small_main() {
  registry = devices.load("devices.txt", quota: 1 << 20)
  with saved_state.Store = database.open_in("data"), seats.Seating = seats.Chart() {
    database.upkeep().run(() => {
      _ = listener.serve(
        "127.0.0.1",
        scenarios.port,
        listener.Options { ..talk.options, max_connections: slot_count },
        _ => {},
        connection => talk.handle_connection(edit connection, registry),
        talk.send_goodbye,
      )
    })
  }
}

fn with_small_server(scenario: fn()) {
  scenarios.run(
    () => {
      small_main() catch _ { return 1 }
      0
    },
    files: [("devices.txt", device_list)],
    scenario,
  )
}

test "a full server tells a newcomer to try later, and keeps the devices that have signed in" {
  with_small_server(() => {
    for i in 0..slot_count {
      _ = send("tablet-{i}", hello(if i % 2 == 0 { "bo" } else { "cy" }))
    }

    wait(30s)
    expect is_error(told_to_stranger(hello("ann")), "try_later")
    for i in 0..slot_count { expect versions(send("tablet-{i}", pull(0))).is_empty() }

    close("tablet-0")
    expect connect("ann") == 0
  })
}

test "strangers who send only a frame's header don't keep a tablet out" {
  with_small_server(() => {
    for i in 0..slot_count {
      _ = write_bytes("stranger-{i}", frame(hello("eve"))[..4], 100ms)
    }

    wait(6s)
    expect send("ann", hello("ann")).contains(`"welcome"`)
  })
}

test "wherever strangers stop, and however slowly they go on, a tablet soon gets in" {
  with_small_server(() => {
    greeting = frame(hello("eve").pad_end(100))
    sent = each(0, 1, 3, 4, 5, greeting.size - 11, greeting.size)
    bytes_per_second = each(0, 1)
    for i in 0..slot_count { _ = write_bytes("stranger-{i}", greeting[..sent], 10ms) }
    for _ in 0..10 {
      wait(1s)
      for i in 0..slot_count {
        _ = write_bytes("stranger-{i}", " ".repeat(bytes_per_second), 10ms)
      }
    }

    expect send("ann", hello("ann")).contains(`"welcome"`)
  })
}

// ## One device's connections

test "a device that signs in again and again, and closes nothing, doesn't keep another out" {
  with_small_server(() => {
    replies = List.filled_by(2 * slot_count, i => send("ann-{i}", hello("ann")))
    wait(6s)
    expect is_welcome(send("bo", hello("bo")))
    expect replies.all(reply => is_welcome(reply))
  })
}

// What a device does on a connection once it's welcomed.
type Habit = silent | half_a_header | half_a_frame | trickling | never_reading | pushing

fn Habit.bytes(self) -> List<u8> {
  match self {
    :silent => []
    :half_a_header => copy frame(pull(0))[..2]
    :half_a_frame | :trickling => copy frame(pull(0).pad_end(1_000))[..20]
    :never_reading => frame(pull(0)) + frame(pull(0))
    :pushing => frame(push(2, roster("h1", ["al"])))
  }
}

test "whatever a device does on its connections, it and the others can still sync" {
  with_small_server(() => {
    large = List.filled_by<(Text, Text)>(100, i => ("q{i}", "x".repeat(1_000)))
    expect is_ack(ask("ann", push(1, answer("person:al", 0, large))))
    habit = each(Habit.all)
    for i in 0..2 * slot_count {
      expect is_welcome(send("ann-{i}", hello("ann")))
      _ = write_bytes("ann-{i}", habit.bytes(), 0s)
      if habit is :trickling {
        for earlier in 0..i { _ = write_bytes("ann-{earlier}", " ", 0s) }
      }
    }

    expect is_ack(ask("bo", push(1, roster("h2", ["bea"]))))
    expect is_ack(ask("ann", push(2, roster("h1", ["al"]))))
  })
}

test "a ninth connection closes its device's first, and no other" {
  with_server(() => {
    _ = connect("bo")
    for i in 0..9 { expect is_welcome(send("ann-{i}", hello("ann"))) }
    expect last_words("ann-0", []).is_empty()
    for name in List.filled_by(8, i => "ann-{i + 1}") + ["bo"] {
      expect versions(send(name, pull(0))).is_empty()
    }
  })
}

test "when a device signs in many times at once, each is welcomed and eight are kept" {
  with_server(() => {
    _ = connect("bo")
    names = List.filled_by(11, i => "ann-{i}")
    replies = simulate(only: [], () => tasks.map(names, name => send(name, hello("ann"))))
    expect replies.all(reply => is_welcome(reply))
    expect names.count(name => send(name, pull(0)).starts_with(`{"type":"deltas"`)) == 8
    expect versions(send("bo", pull(0))).is_empty()
  })
}

test "a change in flight on a connection that gives way is applied once, and disturbs no other" {
  with_server(() => {
    for device in ["ann", "bo"] { _ = connect(device) }
    for i in 1..8 { _ = send("ann-{i}", hello("ann")) }
    set_disk_fault(:slow(5s))
    requests = [push(1, roster("h1", ["al"])), push(2, split("h1", "h2", ["al"]))]
    sent = [
      ("ann", frame(requests[0]) + frame(requests[1])),
      ("bo", frame(push(1, roster("h3", [])))),
    ]
    first = each(0, 1)
    for (name, bytes) in [sent[first], sent[1 - first]] {
      expect write_bytes(name, bytes, 500ms).bytes().is_empty()
    }

    expect is_welcome(send("new", hello("ann")))
    expect write_bytes("ann", [], 100ms).is_closed()
    set_disk_fault(:ok)
    expect is_ack(bodies(write_bytes("bo", [], 1m).bytes())[0])
    expect requests.map(request => outcome(send("new", request)))
      == [`{"type":"listed","added":["al"],"elsewhere":[]}`, `{"type":"moved"}`]
    expect versions(send("bo", pull(0))) == [1, 2, 3]
  })
}

test "each device keeps its newest eight connections, whatever the others do" (seed: u64) {
  with_server(() => {
    var rng = random.new(seed), open = Map<Text, List<Text>>()
    for step in 0..40 {
      device = if rng.below(3) == 0 { "bo" } else { "ann" }
      edit names = open.get_or_insert(device, [])
      match rng.below(8) {
        0 => if not names.is_empty() { close(names.remove(rng.below(names.size))) }
        1 => expect not is_welcomed(device, "nonsense")
        else => {
          names.push("{device}-{step}")
          expect is_welcome(send("{device}-{step}", hello(device)))
          if names.size > 8 { expect last_words(names.remove(0), []).is_empty() }
        }
      }
    }

    for _, names in open {
      for name in names { expect versions(send(name, pull(0))).is_empty() }
    }
  })
}
