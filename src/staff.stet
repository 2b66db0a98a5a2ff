// Who may sign in, and as what.
import io
import net
import server/auth_throttle
import server/config
import ./replies { Rejection }

// `number` stands for the role in the staff file.
pub table Role | number: Int {
  driver       | 1
  dispatcher   | 2
}

// Only `Staff.sign_in` makes one.
pub type User { pub readonly name: Text, pub readonly role: Role }

pub type Staff { tokens: config.Tokens, roles: Map<Text, Role> }

pub fn read(file: Path) -> Staff {
  tokens = config.tokens_from_file(file)

  // Tokens can't list each line's role, so the file is read again for those.
  roles = parse_roles(io.read_text(file))
  if not tokens.names().all(name => roles.has(name)) {
    fail config.exit_error(2, "the staff file has to read the same twice, so it can't be a pipe")
  }

  Staff { tokens, roles }
}

// Every line is checked, so a name's role is the one on each of its lines.
fn parse_roles(text: Str) -> Map<Text, Role> {
  var roles = Map<Text, Role>()
  for line in text.lines() {
    name = line.words().first() else continue
    if name.starts_with("#") { continue }
    number = line.words().get(1)?.to_int()
    role = Role.all.first_where(known => known.number == number)
      else fail config.exit_error(2, "{name}'s role has to be 1 or 2")
    if roles.get(name) is some(other) and other != role {
      fail config.exit_error(2, "{name} has two roles in the staff file")
    }

    roles[name] = role
  }

  roles
}

pub fn Staff.sign_in(self, socket: net.Conn, token: Str) -> User {
  match auth_throttle.verify_token_text(socket, token, @tokens) {
    :valid(name) => User { name, role: @roles.get(name) else panic("every name has a role") }
    :invalid => fail Rejection(:denied, "that token isn't known")
    :try_later => fail Rejection(:busy, "there have been too many wrong tokens")
  }
}

pub fn User.check_role(self, role: Role) {
  claim succeeds == (@role == role)

  if @role != role { fail Rejection(:denied, "only a {role.name} may do that") }
}
