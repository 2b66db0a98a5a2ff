// Who may sign in, and as what.
import net
import server/auth_throttle
import server/config
import ./replies { Rejection }

// `number` stands for the role in the staff file.
pub table Role | number: Int {
  driver       | 1
  dispatcher   | 2
}

// Only `Staff.sign_in` makes one.
pub type User { pub readonly name: Text, pub readonly role: Role }

pub type Staff { tokens: config.Tokens, roles: Map<Text, Role> }

pub fn read(file: Path) -> Staff {
  tokens = config.tokens_from_file(file)
  var roles = Map<Text, Role>()
  for role in Role.all {
    for name in tokens.names_with(role.number) {
      if roles.get(name) is some(other) and other != role {
        fail config.exit_error(2, "{name} has two roles in the staff file")
      }

      roles[name] = role
    }
  }

  for name in tokens.names() {
    if not roles.has(name) { fail config.exit_error(2, "{name}'s role has to be 1 or 2") }
  }

  Staff { tokens, roles }
}

pub fn Staff.sign_in(self, socket: net.Conn, token: Str) -> User {
  match auth_throttle.verify_token_text(socket, token, @tokens) {
    :valid(name) => User { name, role: @roles.get(name) else panic("every name has a role") }
    :invalid => fail Rejection(:denied, "that token isn't known")
    :try_later => fail Rejection(:busy, "there have been too many wrong tokens")
  }
}

pub fn User.check_role(self, role: Role) {
  claim succeeds == (@role == role)

  if @role != role { fail Rejection(:denied, "only a {role.name} may do that") }
}
