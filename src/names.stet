// The text that people enter. Each kind is checked where it's read, from a request or the disk.

// The name of a trailer, a load or a dealer.
pub type Name = Text where is_name(it)

fn is_name(text: Str) -> Bool {
  1 <= text.size <= 40 and text.bytes.all(c => c is 'a'..='z' | '0'..='9' | '-')
}

// A vehicle identification number, which never has an I, an O or a Q.
pub type Vin = Text where is_vin(it)

fn is_vin(text: Str) -> Bool {
  text.size == 17 and text.bytes.all(c => c is '0'..='9' | 'A'..='H' | 'J'..='N' | 'P' | 'R'..='Z')
}

pub const max_remark_size = 500

// Free text, which is safe to show on another person's terminal.
pub type Remark = Text where is_remark(it)

fn is_remark(text: Str) -> Bool {
  1 <= text.size <= max_remark_size and not text.chars.any(c => c.is_unsafe_to_print())
}
