// The characters that come along with a pasted name, and make it pass for another.

pub type Noun = lot | batch | kettle | jar

fn is_hidden(c: Char) -> Bool {
  c is '\u{a0}' | '\u{ad}' | '\u{1680}' | '\u{2000}'..='\u{200f}' | '\u{202f}' | '\u{205f}'
    | '\u{2060}' | '\u{3000}' | '\u{feff}'
}

pub fn first_hidden(name: Str) -> Char? { name.char_list().first_where(is_hidden) }
