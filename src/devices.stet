// Who may connect. The operator lists each device in a file, with its role and its token.
import net
import server/auth_throttle
import server/config
import ./device_file

// `code` is how the file writes the role.
pub table Role | code: Int {
  enumerator   | 1
  supervisor   | 2
}

// A device that has stored `quota` bytes can't add more, so that one can't fill the server for all.
pub data Device { name: Text, role: Role, quota: Int }

pub type Registry { tokens: config.Tokens, roles: Map<Text, Role>, quota: Int }

pub fn load(file: Path, quota: Int) -> Registry {
  tokens = device_file.read(file)
  Registry { tokens, roles: role_of_each(tokens), quota }
}

// A token only tells us a name, so a name with two roles would give one token both.
fn role_of_each(tokens: config.Tokens) -> Map<Text, Role> {
  var roles = Map<Text, Role>()
  for role in Role.all {
    for name in Set.of(tokens.names_with(role.code)) {
      if roles.has(name) { fail config.exit_error(2, "the device {name} has two roles") }
      roles[name] = role
    }
  }

  roles
}

pub fn Registry.sign_in(self, socket: net.Conn, token: Str) -> auth_throttle.Outcome<Device> {
  match auth_throttle.verify_token_text(socket, token, @tokens) {
    :valid(name) => {
      role = @roles.get(name) else panic("load gave every device a role")
      :valid(Device { name, role, quota: @quota })
    }
    :invalid => :invalid
    :try_later => :try_later
  }
}
