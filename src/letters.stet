// Which letters are whose. Each color has half of the alphabet, in a case of its own.
import ./game { Color }

table letters_of(color: Color) -> Str {
  :red  => "ABCDEFGHIJKLM"
  :blue => "nopqrstuvwxyz"
}

// The color's letter at this position, counting from 0.
pub fn nth(color: Color, index: Int) -> Char { Char(letters_of(color)[index]) }

// Whose peg a letter names, in either case.
pub fn owner(letter: u8) -> Color {
  if letters_of(:red).bytes.has(letter.upper_ascii()) { :red } else { :blue }
}

// The letter in its owner's case, as the diagram shows it.
pub fn as_shown(letter: u8) -> Char {
  Char(if owner(letter) == :red { letter.upper_ascii() } else { letter.lower_ascii() })
}

expect (nth(:red, 0), nth(:red, 12), nth(:blue, 0), nth(:blue, 12)) == ('A', 'M', 'n', 'z')
expect owner(each('A', 'a', 'M', 'm')) == :red
expect owner(each('N', 'n', 'Z', 'z')) == :blue
expect "amnzAMNZ".bytes.map(as_shown) == "AMnzAMnz".char_list()
