// Functions that tests pass as `class_of`.
import boundaries { Class }

// A character's number, which has to be below 256.
pub fn own_class(char: Char) -> Class { u8(Int(char)) }

// Flag letters share the class of F, and any other character has the low byte of its number.
pub fn flag_or_low_byte(char: Char) -> Class {
  if char is '\u{1f1e6}'..='\u{1f1ff}' { 'F' } else { u8.wrap(Int(char)) }
}

// A character for each class, which between them have every size.
pub const characters = ['a', 'é', '日', '😀', '\0']

pub fn class_of_character(char: Char) -> Class {
  u8(characters.find(char) else panic("it's listed"))
}

// Every second symbol has class 1.
pub fn next_in_turn(edit seen: List<Char>, char: Char) -> Class {
  seen.push(char)
  if seen.size % 2 == 0 { 1 } else { 0 }
}
