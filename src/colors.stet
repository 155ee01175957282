// What a character in the image stands for.

// A color is its character. A dot and a space are one color, which is kept as a dot.
pub const blank: u8 = '.'

// The colors that form the strokes. If none are named, # is the ink and there's no paint.
pub type Inks = Text where are_colors(it)

pub fn are_colors(names: Str) -> Bool {
  not names.is_empty() and names.bytes.all(name => name is '!'..='~' and name != blank)
}

pub fn is_allowed(symbol: u8, inks: Inks?) -> Bool {
  if inks is none { symbol is '#' | '@' | '.' | ' ' } else { symbol is ' '..='~' }
}

pub fn is_ink(symbol: u8, inks: Inks?) -> Bool {
  symbol == '@' or if inks is some(named) { named.bytes.has(symbol) } else { symbol == '#' }
}
