// Who may connect. The operator lists each device in a file, with its role and its token.
import io
import net
import system
import server/auth_throttle
import server/config

const blanks = ascii_set(" \t")
const token_size = 16  // the least that a token should have

// `code` is how the file writes the role.
pub table Role | code: Int {
  enumerator   | 1
  supervisor   | 2
}

// A device that has stored `quota` bytes can't add more, so that one can't fill the server for all.
pub data Device { name: Text, role: Role, quota: Int }

pub type Registry { tokens: config.Tokens, roles: Map<Text, Role>, quota: Int }

pub fn load(file: Path, quota: Int) -> Registry {
  listing = io.read_text(file) catch e {
    fail config.exit_error(2, "the device file can't be read: {e.reason}")
  }

  check_roles(listing)
  tokens = with Fs = AlreadyRead { listing } { config.tokens_from_file(file) }
  var roles = Map<Text, Role>()
  for role in Role.all {
    for name in Set.of(tokens.names_with(role.code)) {
      // A token only tells us a name, so a name with two roles would give one token both.
      if roles.has(name) { fail config.exit_error(2, "the device {name} has two roles") }
      roles[name] = role
    }
  }

  Registry { tokens, roles, quota }
}

// `config.Tokens` can't list the roles that it holds, so this looks at the file's own lines. Any
// other fault in a line is left to `tokens_from_file`.
fn check_roles(listing: Str) {
  for line in listing.trim_prefix("\u{feff}").lines() {
    words = line.split_in(blanks).filter(word => not word.is_empty())
    [name, written, ..] = words else continue
    code = written.parse_digits(10)
    if name.starts_with("#") or Role.all.any(role => role.code == code) { continue }

    // This "name" looks like a misplaced token, so the line is refused by its number instead.
    if code is none and words.find_last_where(word => word.size >= token_size) == 0 { continue }
    fail config.exit_error(2, "the device {name} needs role 1 or 2")
  }
}

// Gives `tokens_from_file` the very text that was checked. A second read could find the file
// changed, or empty if it's a pipe.
type AlreadyRead { listing: Text }

AlreadyRead is Fs {
  fn read(self, _at: system.At, _max_bytes: Int) -> Fs.read { :ok(copy @listing.bytes) }

  forward begin,
    write,
    list,
    list_with_stat,
    stat_path,
    prefetch,
    mkdir,
    mkdir_above,
    rename,
    remove
}

pub fn Registry.sign_in(self, socket: net.Conn, token: Str) -> auth_throttle.Outcome<Device> {
  match auth_throttle.verify_token_text(socket, token, @tokens) {
    :valid(name) => {
      role = @roles.get(name) else panic("load gave every device a role")
      :valid(Device { name, role, quota: @quota })
    }
    :invalid => :invalid
    :try_later => :try_later
  }
}
