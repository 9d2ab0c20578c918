// Each of a device's changes is taken once and in order, whatever kind it is.
import tasks
import server/scenarios { close, set_disk_fault, write_bytes }
import ../testing/client { ask, connect, last_words, latest_version, send, upload }
import ../testing/server { restart_after_power_loss, with_arguments, with_household, with_server }
import ../testing/wire {
  answer, bodies, frame, hello, is_ack, is_error, items, merge, outcome, placeholder, pull, push,
  read_form, read_totals, rejected, roster, split,
}

with scenarios

test "a change is acknowledged once, and the same way after a power failure" {
  with_server(() => {
    expect connect("ann") == 0
    request = push(1, roster("h1", ["al", "bea"]))
    ack = `{"type":"ack","seq":1,"version":1,"outcome":{"type":"listed","added":["al","bea"],"elsewhere":[]}}`
    expect send("ann", request) == ack
    expect send("ann", request) == ack

    restart_after_power_loss()
    close("ann")
    expect connect("ann") == 1
    expect send("ann", request) == ack
    expect send("ann", push(2, roster("h2", []))).contains(`"version":2,`)
  })
}

test "a resend may have its people in another order, and the delta keeps the first" {
  with_server(() => {
    ack = ask("ann", push(1, roster("u/1", ["abe", "bel", "cal"])))
    expect is_ack(ack) and ask("ann", push(1, roster("u/1", ["cal", "abe", "bel"]))) == ack
    deltas = items(ask("bo", pull(0)), "deltas")
    expect deltas.size == 1 and deltas[0].contains(`"people":["abe","bel","cal"]`)
  })
}

test "an upload that drops partway through a frame resumes after the last whole change" {
  with_server(() => {
    frames = List.filled_by(3, i => frame(push(i + 1, roster("h1", ["p{i}"]))))
    cut = each(0, 2, 4, 20, frames[1].size - 1)
    _ = connect("ann")
    _ = write_bytes("ann", frames[0] + frames[1][..cut], 1s)
    close("ann")

    expect connect("ann") == 1
    acks = bodies(write_bytes("ann", frames[1] + frames[2], 1s).bytes())
    expect acks.size == 2
    expect acks[0].contains(`"version":2,"outcome":{"type":"listed","added":["p1"]`)
    expect acks[1].contains(`"version":3,"outcome":{"type":"listed","added":["p2"]`)
  })
}

test "a push that's refused saves nothing, and nor do those behind it" {
  with_server(() => {
    _ = connect("ann")
    expect is_ack(send("ann", push(1, roster("h1", ["al"]))))
    for (request, code) in [
      (push(3, roster("h1", ["bea"])), "seq_gap"),
      (push(Int.max_value(), roster("h1", ["bea"])), "seq_gap"),
      (push(1, roster("h1", ["bea"])), "seq_reused"),
      (push(0, roster("h1", ["bea"])), "bad_request"),
      (push(2, roster("h1", ["Bea"])), "bad_request"),
      (push(2, roster("", ["bea"])), "bad_request"),
      (push(2, roster("h".repeat(65), ["bea"])), "bad_request"),
      (push(2, answer("h1", 1, [("rooms", "3")])), "bad_request"),
      (push(2, answer("household:h1", -1, [("rooms", "3")])), "bad_request"),
      (push(2, answer("household:h1", 1, [])), "bad_request"),
      (push(2, answer("household:h1", 1, [("Rooms", "3")])), "bad_request"),
      (push(2, answer("household:h1", 1, [("rooms", "3".repeat(1_025))])), "bad_request"),
      (push(2, merge("al", "Bea")), "bad_request"),
      (hello("bo"), "bad_request"),
    ] {
      replies = last_words("ann", frame(request) + frame(push(2, roster("h2", ["cy"]))))
      expect replies.size == 1 and is_error(replies[0], code)
      close("ann")
      expect connect("ann") == 1
    }
  })
}

test "malformed JSON uses up no seq, and a placeholder in its place makes no household" {
  with_server(() => {
    _ = upload("ann", roster("u/1", ["abe"]))
    for change in [
      `{"type":"answer","form":"person:abe","base":0,"answers":{"age":"1","age":"2"}}`,
      `{"type":"answer","form":"person:abe","base":0,"answers":{"age":1}}`,
      `{"type":"roster","household":"u/4","people":[],"note":"x"}`,
    ] {
      expect connect("cy") == 0
      replies = last_words("cy", frame(push(1, change)))
      expect replies.size == 1 and is_error(replies[0], "bad_request")
      close("cy")
    }

    expect connect("cy") == 0
    expect upload("cy", placeholder) == rejected("nothing_to_move") and latest_version() == 2
    expect is_error(ask("cy", read_form("household:-")), "unknown_form")
  })
}

test "a change that can't be saved isn't acknowledged" {
  with_server(() => {
    _ = connect("ann")
    set_disk_fault(:full)
    expect is_error(last_words("ann", frame(push(1, roster("h1", ["al"]))))[0], "try_later")

    set_disk_fault(:ok)
    close("ann")
    expect connect("ann") == 0
    expect is_ack(send("ann", push(1, roster("h1", ["al"]))))
  })
}

test "a change that arrives on an old and a new connection at once is applied once" {
  with_server(() => {
    for name in ["old", "new"] { _ = send(name, hello("ann")) }
    request = push(1, roster("h1", ["al"]))
    acks = simulate(only: [], () => tasks.map(["old", "new"], name => send(name, request)))
    expect acks[0].contains(`"version":1,"outcome":{"type":"listed","added":["al"]`)
    expect acks[1] == acks[0]
  })
}

test "a repeat isn't acknowledged while the first copy is still on its way to the disk" {
  with_server(() => {
    for name in ["old", "new"] { _ = send(name, hello("ann")) }
    set_disk_fault(:slow(5s))
    request = frame(push(1, roster("h1", ["al"])))
    for name in ["old", "new"] { expect write_bytes(name, request, 500ms).bytes().is_empty() }
    expect connect("ann") == 0
  })
}

test "a device that's over its quota can still repeat a change, and others can still work" {
  with_arguments(["--quota-mb", "1"], () => {
    for device in ["ann", "bo"] { _ = connect(device) }
    large =
      answer("person:al", 0, List.filled_by<(Text, Text)>(200, i => ("q{i}", "x".repeat(1_000))))
    for seq in 1..=6 { expect is_ack(send("ann", push(seq, large))) }
    expect is_error(last_words("ann", frame(push(7, roster("h1", []))))[0], "over_quota")

    close("ann")
    expect connect("ann") == 6
    expect is_ack(send("ann", push(6, large)))
    expect is_ack(send("bo", push(1, roster("h1", []))))

    restart_after_power_loss()
    close("ann")
    _ = connect("ann")
    expect is_error(last_words("ann", frame(push(7, roster("h1", []))))[0], "over_quota")
  })
}

test "a rejected change stays rejected when it's sent again, and doesn't block the next" {
  with_server(() => {
    _ = connect("ann")
    early = push(1, split("h1", "h2", ["al"]))
    ack = send("ann", early)
    expect outcome(ack) == rejected("not_an_occupant")
    expect is_ack(send("ann", push(2, roster("h1", ["al"]))))
    expect send("ann", early) == ack
  })
}

test "a `prefix` or a `read_at` that's null counts as left out" {
  with_household(() => {
    expect send("sue", `{"type":"totals","prefix":null}`) == send("sue", read_totals())
    expect is_ack(
      send("ann", `{"type":"push","seq":1,"read_at":null,"change":` + placeholder + "}")
    )
  })
}
