// Runs the real main on a simulated network, disk and clock. Ann, Bo and Cy are enumerators, and
// Sue is a supervisor.
import server/scenarios { checkpoint, power_loss, start }
import ../main
import ./client { connect, send }
import ./wire { answer, is_ack, push, roster }

pub const device_list = """
  ann 1 ann-0123456789abcdef
  bo 1 bo-0123456789abcdef
  cy 1 cy-0123456789abcdef
  sue 2 sue-0123456789abcdef

  """

const arguments: [Str] = ["--listen", "127.0.0.1:8090", "--devices", "devices.txt"]

pub fn with_server(scenario: fn()) { with_arguments([], scenario) }

pub fn with_arguments(more: [Str], scenario: fn()) {
  files: [(Str, [u8])] = [("devices.txt", device_list)]
  scenarios.run(main.main, settings: arguments + more, files: files, scenario)
}

// Starts the server with that device file. `scenario` gets the point just before the start.
pub fn with_devices(list: Str, scenario: fn(scenarios.Checkpoint)) {
  files: [(Str, [u8])] = [("devices.txt", list)]
  scenarios.run(main.main, autostart: false, settings: arguments, files: files, () => {
    since = checkpoint()
    start([])
    scenario(since)
  })
}

// Connects Ann, Bo and Sue, and has Sue list a household, which is version 1.
pub fn with_household(scenario: fn()) {
  with_server(() => {
    for device in ["ann", "bo", "sue"] { _ = connect(device) }
    expect is_ack(send("sue", push(1, roster("h1", ["al", "bea"]))))
    scenario()
  })
}

// Ann and Bo give Al different ages, in versions 2 and 3.
pub fn with_conflict(scenario: fn()) {
  with_household(() => {
    _ = send("ann", push(1, answer("person:al", 1, [("age", "41"), ("job", "cook")])))
    _ = send("bo", push(1, answer("person:al", 1, [("age", "14")])))
    scenario()
  })
}

pub fn restart_after_power_loss() {
  power_loss()
  start([])
}
