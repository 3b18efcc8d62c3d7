// The words that a client chooses. They're echoed in replies, so none can hold a space or a control
// character.

pub const max_size = 32

const name_bytes = ascii_set_where(c => c is 'a'..='z' | 'A'..='Z' | '0'..='9' | '_' | '-' | '.')

// A voice's name, or the tag of a call.
pub type Name = Text where 1 <= it.size <= max_size and it.bytes.all(byte => name_bytes.has(byte))
