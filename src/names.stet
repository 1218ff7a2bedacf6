// The names that callers give or are given.

const name_characters = ascii_set("abcdefghijklmnopqrstuvwxyz0123456789-_")
const run_characters = ascii_set("abcdefghijklmnopqrstuvwxyz0123456789")

// The form of any name that a caller chooses.
pub type Name = Text where 1 <= it.size <= 32 and it.bytes.all(c => name_characters.has(c))

pub type LinenName = Name
pub type PackerName = Name

// Names one run of the server, since each run numbers its reports from 1 again.
pub type RunName = Text where 1 <= it.size <= 32 and it.bytes.all(c => run_characters.has(c))
