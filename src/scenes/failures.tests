// What devices were told stays true through crashes, power failures and disk faults.
import json
import tasks
import server/scenarios {
  close, power_loss, send_sigterm, set_disk_fault, start, wait, write_bytes, write_bytes_until,
}
import ../testing/client { ask, connect, send, totals }
import ../testing/server { restart_after_power_loss, with_conflict, with_household }
import ../testing/wire {
  answer, bodies, frame, hello, is_ack, items, list_conflicts, outcome, pull, push, read_form,
  read_totals, resolve, roster, split, versions,
}

with scenarios

// This runs many times, each with a different fault inside `simulate`: a crash, a power loss, a
// full disk or a failed sync, at each write and sync in turn.
test "whatever fails, a split is whole, what's acknowledged is kept, and a resend finishes the job" {
  with_household(() => {
    requests = [
      push(1, split("h1", "h2", ["al", "bea"])),
      push(2, answer("household:h2", 1, [("rooms", "3")])),
    ]
    replies = simulate(
      () => bodies(
        write_bytes_until(
          "ann",
          frame(requests[0]) + frame(requests[1]),
          1m,
          reply => bodies(reply.bytes()).size == 2,
        ).bytes()
      )
    )
    acks = replies.filter(reply => is_ack(reply))

    restart_after_power_loss()
    acked = json.parse(send("again", hello("ann"))).at("acked").int()
    expect acks.size <= acked
    expect [totals("h1"), totals("h2")]
      == if acked == 0 { [(1, 0, 2), (0, 0, 0)] } else { [(1, 1, 0), (1, 0, 2)] }

    resent = requests.map(request => send("again", request))
    expect resent[..acks.size] == acks
    expect resent.map(ack => outcome(ack))
      == [`{"type":"moved"}`, `{"type":"answered","replaced":{},"conflicts":[]}`]
    expect versions(ask("sue", pull(0))) == [1, 2, 3]
  })
}

test "nobody is shown a change that a power failure could still undo" {
  with_conflict(() => {
    reads = [
      pull(0),
      pull(0, "person:al"),
      read_form("person:al"),
      list_conflicts(),
      read_totals(),
      pull(0, prefix: "h"),
    ]
    before = reads.map(request => send("sue", request))

    set_disk_fault(:slow(1m))
    change = each(split("h1", "h2", ["al"]), answer("person:al", 3, [("age", "14")]))
    expect write_bytes("ann", frame(push(2, change)), 500ms).bytes().is_empty()
    expect reads.map(request => send("sue", request)) == before
  })
}

// The indexes aren't saved, so each start has to build them again from the rows.
test "after a restart, every read and every resend gets the reply that it got before" {
  with_conflict(() => {
    pushes = [
      push(2, split("h1", "h2", ["bea"])),
      push(3, roster("h1", ["zoe", "bea", "cy"])),
      push(4, answer("person:al", 3, [("job", "pâtissier \"en chef\""), ("age", "")])),
      push(5, resolve("person:al", 6, "age", "41")),
      push(6, answer("person:al", 0, [("job", "cook")])),
      push(7, split("h1", "h3", ["al", "bea"])),
    ]
    acks = pushes.map(request => send("sue", request))
    expect acks.map(ack => json.parse(ack).at("outcome").at("type").text())
      == ["moved", "listed", "answered", "resolved", "answered", "rejected"]
    _ = send("bo", push(2, answer("person:al", 3, [("job", "baker")])))

    forms = ["household:h1", "household:h2", "household:h3", "person:al", "person:bea"]
    reads = [pull(0), list_conflicts(), read_totals(), read_totals("h1")]
      + forms.flat_map(form => [pull(0, form), read_form(form)])
    before = reads.map(request => send("sue", request))

    if each(true, false) { power_loss() } else { send_sigterm() }
    start([])
    close("sue")
    expect connect("sue") == 7
    expect pushes.map(request => send("sue", request)) == acks
    expect reads.map(request => send("sue", request)) == before
  })
}

test "whatever fails while two tablets upload and a third downloads, what each was told stays true" {
  with_household(() => {
    requests = ["ann", "bo"].map(device => push(1, answer("person:al", 1, [("job", copy device)])))
    (from_ann, from_bo, pulled) = simulate(
      () => tasks.all(
        () => send("ann", requests[0]),
        () => send("bo", requests[1]),
        () => send("sue", pull(0)),
      )
    )

    restart_after_power_loss()
    for device in ["ann", "bo", "sue"] {
      close(device)
      _ = connect(device)
    }

    for (device, request, first) in [("bo", requests[1], from_bo), ("ann", requests[0], from_ann)] {
      again = send(device, request)
      expect is_ack(again) and (again == first or not is_ack(first))
    }

    history = items(send("sue", pull(0)), "deltas")
    expect history.size == 3
    if pulled.starts_with(`{"type":"deltas"`) {
      seen = items(pulled, "deltas")
      expect seen == history[..seen.size]
    }

    listing = send("sue", list_conflicts())
    expect listing.contains(`"value":"ann"`) and listing.contains(`"value":"bo"`)
  })
}

test "a shutdown waits for a change that has begun" {
  with_household(() => {
    set_disk_fault(:slow(1s))
    (reply, _) = tasks.all(
      () => send("ann", push(1, split("h1", "h2", ["al"]))),
      () => {
        wait(100ms)
        send_sigterm()
      },
    )
    expect is_ack(reply)
  })
}
