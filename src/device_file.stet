// Reads the device file, and refuses it whole if any line isn't a name, a role and a token.
//
// The library parses the lines, and its reading is the only one that lets anyone in. But it takes
// any number as a role, and can't list those that it found, so that's checked here first.
import io
import system
import server/config
import ./devices { Role }

const blanks = ascii_set(" \t")
const byte_order_mark = "\u{feff}"
const token_size = 16  // the least that a token should have

pub fn read(file: Path) -> config.Tokens {
  listing = io.read_text(file) catch e {
    fail config.exit_error(2, "the device file can't be read: {e.reason}")
  }

  for line in listing.trim_prefix(byte_order_mark).lines() {
    if device_with_unknown_role(line) is some(name) {
      fail config.exit_error(2, "the device {name} needs role 1 or 2")
    }
  }

  parse(file, listing)
}

// This is none for a line that has no name to report, which `parse` refuses by its number.
fn device_with_unknown_role(line: Str) -> Str? {
  words = line.split_in(blanks).filter(word => not word.is_empty())
  [name, role, ..] = words else return none
  code = role.parse_digits(10)
  if name.starts_with("#") or Role.all.any(known => known.code == code) { return none }
  if code is none and seems_to_begin_with_token(words) { return none }  // It mustn't be logged.
  name
}

// Whether only the first word is long enough to be a token.
fn seems_to_begin_with_token(words: [Str]) -> Bool {
  words.find_last_where(word => word.size >= token_size) == 0
}

// The library only parses what it has read itself, so it's handed `listing` as the file's contents.
// A second read could find the file changed, or empty if it's a pipe.
fn parse(file: Path, listing: Str) -> config.Tokens {
  with Fs = AlreadyRead { listing } { config.tokens_from_file(file) }
}

type AlreadyRead { listing: Text }

AlreadyRead is Fs {
  fn read(self, _at: system.At, _max_bytes: Int) -> Fs.read { :ok(copy @listing.bytes) }

  forward begin,
    write,
    list,
    list_with_stat,
    stat_path,
    prefetch,
    mkdir,
    mkdir_above,
    rename,
    remove
}
