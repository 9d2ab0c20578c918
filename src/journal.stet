// The record of what each device has sent.
import server/store

// A device numbers its changes 1, 2, 3 and so on. `last_seq` is the last one that was saved.
data Progress { last_seq: Int = 0 }

pub type Journal { progress: store.Table<Text, Progress> = store.Table() }
pub Journal is store.Tables

pub fn Journal.new() -> Journal { Journal {} }

pub fn Journal.last_seq(self, device: Str) -> Int { @progress.get(device)?.last_seq else 0 }
