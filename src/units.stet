// The names and measures that every module shares.

const name_letters = ascii_set("abcdefghijklmnopqrstuvwxyz0123456789-")

// Names go in paths, and have one spelling, so that a ban can't miss "Urea" by naming "urea".
pub type Name = Text
  where 1 <= it.size <= 40 and it.bytes.all(byte => name_letters.has(byte)),
    "must be 1 to 40 lower-case letters, digits or hyphens"
