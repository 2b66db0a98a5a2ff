// What a client is told. A reply's last line begins with OK or ERR, and any others with a star.

// Why a request was rejected.
pub type Code =
  | unknown   // There's no such command.
  | bad       // An argument is absent, malformed or out of range.
  | denied    // The client hasn't signed in, or has the wrong role.
  | busy      // It may work later.
  | missing   // Something that the request names doesn't exist.
  | conflict  // It clashes with what's already there.
  | order     // That isn't the step that the driver was prompted for.
  | unfit     // No plan was found that keeps to the trailer's limits.
  | full      // There's no room for more.

pub data Rejection { code: Code, reason: Text }

pub fn Rejection.new(code: Code, take reason: Text) -> Rejection { Rejection { code, reason } }

pub fn Rejection.reply(self) -> Text { "ERR {@code.name} {@reason}" }

pub data Reply { listing: List<Text> = [], message: Text = "" }

pub fn Reply.text(self) -> Text {
  @listing.map(line => "* {line}\n").join("") + "OK {@message}".trim_end()
}
