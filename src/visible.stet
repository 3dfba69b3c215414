// What a person can see in a cell, which decides whether it's blank and whether it can be a name.
import unicode

pub fn is_unseen(c: Char) -> Bool {
  c.is_space() or unicode.category(c) is :control or unicode.is_default_ignorable(c)
}

// A shortcut for quick code. Such a byte is a whole character, and is never unseen.
pub inline fn is_visible_ascii(byte: u8) -> Bool { byte is '!'..='~' }

// Whether a cell is blank. `Str.is_blank` won't do, since it knows few of the invisible characters.
pub fn looks_blank(cell: Str) -> Bool { cell.chars.all(c => is_unseen(c)) }

// Whether a cell can be a name, and not just a mark such as `"` that stands for the name above.
pub fn has_letter_or_digit(cell: Str) -> Bool {
  cell.chars.any(c => (unicode.is_letter(c) or is_number(c)) and not is_unseen(c))
}

fn is_number(c: Char) -> Bool {
  unicode.category(c) is :decimal_number | :letter_number | :other_number
}
