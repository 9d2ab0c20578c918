// census-sync --listen HOST:PORT --devices FILE [--data DIR] [--quota-mb N]
//
// Synchronizes census forms with enumerators' tablets. PROTOCOL.md says what they send.
import cli
import net
import system
import tasks
import server/listener
import server/saved_state
import ./devices
import ./seats
import ./state { database }
import ./talk

// So the claims on `State.receive` cover every change to the census. An upgrade makes none.
claim never uses saved_state.Database.change except [talk.save, state.upgrade]

type Megabytes = Int where 1 <= it <= 1_000_000

data Options is cli.Cli {
  listen: net.Address,       // where tablets and supervisors connect
  devices: cli.File,         // the file that lists each device's name, role and token
  data: cli.File?,           // the folder that holds the census (data by default)
  quota_mb: Megabytes = 64,  // how much each device may store
}

fn serve(address: net.Address, registry: devices.Registry) {
  has_listened = listener.serve(
    address.host,
    address.port,
    talk.options,
    port => Console.line("listening on {address.line_with_port(port)}"),
    connection => talk.handle_connection(edit connection, registry),
    talk.send_goodbye,
  )
  if not has_listened { tasks.quit(1) }
}

fn main() {
  system.private_file_modes()  // so that this machine's other users can't read the census
  options = cli.read<Options>("census-sync")
  registry = devices.load(options.devices.path(), quota: options.quota_mb << 20)
  folder: Path = options.data?.path() else "data"
  with saved_state.Store = database.open_in(folder), seats.Seating = seats.Chart() {
    state.upgrade()
    database.upkeep().run(() => serve(options.listen, registry))
  }
}
