// Handles one connection: the device signs in, and then gets one reply to each request, in order.
import error
import net
import tasks
import server/listener
import server/rules
import server/saved_state
import ./devices { Device, Registry }
import ./protocol { Ack, Push, Refusal, Reply, Request, Welcome }
import ./queries
import ./seats
import ./state { State, database }

pub const options: listener.Options = listener.Options {
  idle_timeout: 5m,
  read_timeout: 60s,
  shutdown_timeout: 4s,
  evict_when_full: :any_idle,  // until it signs in, so that strangers can't keep tablets out
  files_per_connection: 0,
  memory_per_connection: 256 << 10,

  // A split can name over 150,000 retired ids, and its outcome has an alias for each.
  limits: tasks.Limits { cpu: :per_slice(10s), memory: 256 << 20 },
}

pub fn handle_connection(edit connection: listener.Connection, registry: Registry) {
  // The census isn't read or changed for a stranger, or in another device's name.
  claim before saved_state.Database.state(_) { sign_in returned _ }
  claim before welcome(asker) { last sign_in returned signed_in and signed_in == asker }

  // No request is carried out for a device that was turned away for its mark.
  claim before respond(asker, _) {
    last sign_in returned signed_in and signed_in.device == asker and welcome returned _
  }

  // Nor on a connection that hasn't taken one of that device's seats.
  claim before respond(asker, _) { last seats.take_seat(name) returned _ and name == asker.name }
  claim before seats.take_seat(_) { welcome returned _ }

  (device, greeting) = {
    caller = sign_in(edit connection, registry)
    (caller.device, welcome(caller))
  } catch Refusal(refusal) {
    return connection.send(Reply.error(refusal).frame())
  }

  connection.evict_when_full = :unused  // A tablet with a weak signal keeps its place.
  seat = seats.take_seat(device.name)
  connection.send(greeting.frame())
  connection.flush()  // It's welcomed even if it's about to lose that seat.

  // The watcher ends the connection itself, since a change that's being synced can't be canceled.
  socket = connection.socket
  tasks.cancel_when(
    () => answer_requests(edit connection, device),
    () => if seat.wait_until_lost() { Net.shutdown(socket) },
  ) catch reason {
    if not seat.is_lost() { fail reason }
  }

  // A gentler close would wait for the device to stop sending, and hold a place meanwhile.
  if seat.is_lost() { fail listener.EndReason.aborted }
}

fn answer_requests(edit connection: listener.Connection, device: Device) {
  loop {
    reply = {
      request = read_request(edit connection, protocol.max_request_size)
      respond(device, request)
    } catch Refusal(refusal) {
      Reply.error(refusal)
    }

    connection.send(reply.frame())
    connection.flush()  // The signal may not last until the requests behind this one are done.
    if reply is :error(refusal) and refusal.code.ends_connection { return }
  }
}

fn read_request(edit connection: listener.Connection, max_size: Int) -> Request {
  connection.mark_idle()  // A shutdown doesn't wait for a connection that is between requests.
  size = connection.read_exact(protocol.header_size).be32(0) else panic("a header has four bytes")
  if size > max_size {
    fail Refusal { code: :too_large, detail: "this frame may have at most {max_size} bytes" }
  }

  protocol.parse(connection.read_exact(size))
}

// A device that has given its token, and the mark that came with it.
data Caller { device: Device, mark: Text? }

fn sign_in(edit connection: listener.Connection, registry: Registry) -> Caller {
  claim if succeeds {
    last read_request returned :hello(sent) and result.mark == sent.mark
  }

  :hello(hello) = read_request(edit connection, protocol.max_hello_size)
    else fail Refusal { code: :bad_request, detail: "the first request must be hello" }

  match registry.sign_in(connection.socket, hello.token) {
    :valid(device) => Caller { device, mark: hello.mark }
    :invalid => fail Refusal { code: :bad_token, detail: "no device has this token" }
    :try_later => fail Refusal { code: :try_later, detail: "too many wrong tokens" }
  }
}

fn welcome(caller: Caller) -> Reply fails Refusal {
  // A device is turned away just when it gives a mark whose history isn't on disk. Otherwise its
  // upload resumes after its last change that is.
  claim any saved_state.Database<State>.state(_) returned synced {
    if caller.mark is some(mark) and not synced.journal.includes(mark) {
      fails Refusal { code: :history_changed, .. }
    } else {
      succeeds
        and result is :welcome(reply)
        and reply.acked == synced.journal.last_seq(caller.device.name)
    }
  }

  saved = database.state()
  if caller.mark is some(mark) and not saved.journal.includes(mark) {
    fail Refusal { code: :history_changed, detail: "the server doesn't have that mark's history" }
  }

  Device { name, role, .. } = caller.device
  :welcome(Welcome { device: name, role, acked: saved.journal.last_seq(name) })
}

fn respond(device: Device, request: Request) -> Reply {
  // A push is answered with the acknowledgment from saving it, and nothing else is acknowledged.
  claim if succeeds { (result is :ack(_)) == (request is :push(_)) }
  claim if succeeds and result is :ack(ack) and request is :push(push) {
    any save(sender, sent) returned saved {
      sender == device and identical(sent, push.without_repeats()) and identical(saved, ack)
    }
  }

  claim before save(sender, sent) {
    sender == device and request is :push(push) and identical(sent, push.without_repeats())
  }

  claim if succeeds and result is :conflicts(_) | :totals(_) { device.role is :supervisor }

  match request {
    :hello(_) => fail Refusal { code: :bad_request, detail: "this connection is already signed in" }
    :push(push) => :ack(save(device, push.without_repeats()))
    :pull(pull) => :deltas(queries.pull(database.state(), pull))
    :form(form) => :form(queries.form(database.state(), form))
    :conflicts(list) => :conflicts(queries.conflicts(database.state(), device, list))
    :totals(totals) => :totals(queries.totals(database.state(), device, totals))
  }
}

// Returns once the change is safely on disk.
fn save(device: Device, push: Push) -> Ack {
  // The acknowledgment is the one that `receive` gave for this push, in a change that was saved.
  claim before State.receive(_, sender, sent, _) { sender == device and identical(sent, push) }
  claim if succeeds {
    any State.receive(_, _, _, _) returned ack { identical(ack, result) }
  }

  claim if succeeds {
    any saved_state.Database<State>.change<Ack>(_, _) returned ack { identical(ack, result) }
  }

  database.change(
    rules.no_caller(),
    (state, tx) => state.receive(device, push, tx.now),
  ) catch error.Error(failure) {
    Log.line("can't save a change: {failure}")
    fail Refusal { code: :try_later, detail: "the change may not have been saved" }
  }
}

pub fn send_goodbye(socket: net.Conn, reason: listener.EndReason) {
  claim saved_state.Database.state never called  // This may be sent to a stranger.

  match reason {
    :full => {
      refusal = Refusal { code: :try_later, detail: "the server is busy" }
      _ = Net.write(socket, Reply.error(refusal).frame())
    }
    :draining | :idle | :too_long | :stopped(_) | :closed | :aborted => {}
  }
}
