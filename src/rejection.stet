// Why a request was rejected. The client gets "ERR", the code's name and the reason.

pub type Code =
  | unknown   // There's no such command.
  | bad       // An argument is absent, malformed or out of range.
  | denied    // The client hasn't signed in, or has the wrong role.
  | busy      // It may work later.
  | missing   // Something that the request names doesn't exist.
  | conflict  // It clashes with what's already there.
  | unfit     // No plan was found that keeps to the trailer's limits.
  | full      // There's no room for more.

pub data Rejection { code: Code, reason: Text }

pub fn Rejection.new(code: Code, take reason: Text) -> Rejection { Rejection { code, reason } }

pub fn Rejection.reply(self) -> Text { "ERR {@code.name} {@reason}" }
