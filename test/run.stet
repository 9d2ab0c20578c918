// Runs the built server on real sockets and a real disk. Tests of behavior, races and failures are
// in src/main.tests.
//
// This starts in an empty folder, with the program's path in PROGRAM and a free port in PORT.
import exec
import io
import net
import settings

const tablet_count = 100

type Client { socket: net.Conn, unread: List<u8> = [] }

fn token(device: Str) -> Text { "{device}-0123456789abcdef" }

fn Client.new(port: net.Port, device: Str) -> Client {
  var client = Client { socket: net.connect("127.0.0.1", port) }
  client.send(`{"type":"hello","token":"` + token(device) + `"}`)
  client.receive_with(`"type":"welcome"`)
  client
}

fn Client.send(self, body: Str) { @socket.add(concat([u32(body.size).be_bytes(), body])) }

fn Client.receive(edit self) -> Text {
  loop {
    if @unread.be32(0) is some(size) and @unread.size >= 4 + size {
      body = @unread[4..4 + size].utf8_lossy()
      @unread.remove_range(0, 4 + size)
      return body
    }

    @unread.append(@socket.next() else panic("the server closed the connection"))
  }
}

fn Client.receive_with(edit self, expected: Str) {
  reply = @receive()
  if not reply.contains(expected) { panic("expected {expected} in {reply.first_bytes(300)}") }
}

fn start_server(port: net.Port) -> exec.Child {
  program = Env.get("PROGRAM") else panic("PROGRAM isn't set")
  command = exec.any_program(program, ["--listen", "127.0.0.1:{port}", "--devices", "devices.txt"])
  :started(server) = exec.start(command, exec.Start { output: :pipe, error: :inherit })
    else panic("the server didn't start")
  if Exec.stream(server, :output)?.next() is none { panic("the server didn't start") }
  server
}

fn main() {
  port = settings.port("PORT") else panic("PORT isn't set")
  tablets = List.filled_by(tablet_count, i => "tablet-{i}")
  io.save("devices.txt", tablets.map(name => "{name} 1 {token(name)}\n").join(""))
  server = start_server(port)

  var clients = List<Client>()
  for name in tablets { clients.push(Client(port, name)) }

  if exec.stop(server, :term, 10s) is not :exited(0) { panic("the server didn't stop cleanly") }
}
