// Names that are typed in many ways. Which of them look alike is known from how they were made, and
// not from any of Unicode's tables.
import sim

// Each of these differs from the others, and may be typed in any of its own ways.
const letters: List<List<Text>> = [
  ["T", "t"],
  ["1"],
  ["0"],
  ["-"],
  ["²"],
  ["2"],
  ["e", "E"],
  ["\u{e9}", "\u{c9}", "e\u{301}", "E\u{301}", "e\u{200b}\u{301}", "E \u{301}"],
  ["\u{1ec7}", "\u{1ec6}", "e\u{323}\u{302}", "\u{ea}\u{323}", "e\u{302}\u{34f}\u{323}"],
  ["σ", "ς", "Σ"],
  ["ß", "SS", "ss"],
]

// Spaces, controls and default-ignorable characters.
const unseen =
  " \t\u{a0}\u{3000}\u{2028}\u{0}\u{7f}\u{9f}\u{ad}\u{200b}\u{200e}\u{fe0f}\u{3164}\u{e0041}"

// `meant` is the same for just those names that look alike.
pub data Name { meant: List<Int>, typed: Text }

pub fn any_name() -> Name {
  retyped(List.filled_by(1 + Sim.below(2), _ => Sim.below(letters.size)))
}

// The same, but with a letter or a digit, which a ledger requires.
pub fn good_name() -> Name {
  loop {
    name = any_name()
    if name.meant.any(letter => letters[letter][0] != "-") { return name }
  }
}

pub fn retyped(meant: [Int]) -> Name {
  var typed = padding()
  for letter in meant { typed.add(sim.one_of(letters[letter]) + padding()) }
  Name { meant, typed }
}

fn padding() -> Text {
  if Sim.below(4) == 0 { "{sim.one_of(unseen.char_list())}" } else { "" }
}

// Returns a cell with nothing to see in it, which isn't empty.
pub fn nothing_visible() -> Text {
  List.filled_by(1 + Sim.below(3), _ => "{sim.one_of(unseen.char_list())}").join("")
}

// None of these is a visible letter or digit. Unicode counts the last two as letters, but they're
// invisible.
const marks =
  "\"'”\u{3003}\u{2033}-?#.,_/:@[`\{~§→🌾\u{301}\u{93e}\u{e000} \u{7f}\u{200b}\u{3164}\u{115f}"

// Letters and numbers of each of Unicode's kinds, and those at the ends of ASCII's ranges.
const letters_and_digits = "AZaz09éЖǅʰ李ש𐐀٥Ⅷ½"

// Returns a name that's not blank, and has one letter or digit or none.
pub fn among_marks(has_letter: Bool) -> Text {
  var chars = List.filled_by(Sim.below(4), _ => sim.one_of(marks.char_list()))
  visible: Str = if has_letter { letters_and_digits } else { "\"”-?" }
  chars.insert(Sim.below(chars.size + 1), sim.one_of(visible.char_list()))
  chars.map(c => "{c}").join("")
}
