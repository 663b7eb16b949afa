// The white space that may part the pieces of a tag, a list of numbers or a style.
pub const spaces = ascii_set(" \t\r\n")
