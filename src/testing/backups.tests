// Backing up the server's files and putting them back, as an operator would.
import server/scenarios { send_sigterm, start }

pub data Backup { files: Map<Text, List<u8>> }

// Stops the server, copies its files and starts it again.
pub fn back_up() -> Backup {
  send_sigterm()
  files = scenarios.main_host().edit_disk(disk => copy disk.files)
  start([])
  Backup { files }
}

pub fn restore(backup: Backup) {
  put_back(backup)
  start([])
}

// Stops the server, and replaces its files.
pub fn put_back(backup: Backup) {
  send_sigterm()
  for path in scenarios.main_host().edit_disk(disk => disk.files.keys()) {
    scenarios.remove_file(path)
  }

  for path, contents in backup.files { scenarios.write_file(path, contents) }
}
