// Who may connect. The operator lists each device in a file, with its role and its token.
import net
import server/auth_throttle
import server/config

// `code` is how the file writes the role.
pub table Role | code: Int {
  enumerator   | 1
  supervisor   | 2
}

pub data Device { name: Text, role: Role }

pub type Registry { tokens: config.Tokens, roles: Map<Text, Role> }

pub fn load(file: Path) -> Registry {
  tokens = config.tokens_from_file(file)
  var roles = Map<Text, Role>()
  for role in Role.all {
    for name in Set.of(tokens.names_with(role.code)) {
      // A token only tells us a name, so a name with two roles would give one token both.
      if roles.has(name) { fail config.exit_error(2, "the device {name} has two roles") }
      roles[name] = role
    }
  }

  for name in tokens.names() {
    if not roles.has(name) {
      fail config.exit_error(2, "the device {name} needs role 1 or 2")
    }
  }

  Registry { tokens, roles }
}

pub fn Registry.sign_in(self, socket: net.Conn, token: Str) -> auth_throttle.Outcome<Device> {
  match auth_throttle.verify_token_text(socket, token, @tokens) {
    :valid(name) => {
      role = @roles.get(name) else panic("load gave every device a role")
      :valid(Device { name, role })
    }
    :invalid => :invalid
    :try_later => :try_later
  }
}
