// The sizes of the chart's type, and how much room its words take.

// These are the sizes that style.html sets, in pixels.
pub table Font | size: F64 {
  title        | 22.0
  station      | 13.0
  plain        | 12.0
  small        | 11.0
}

// An SVG can't measure its own text, so this is a generous estimate.
pub fn Font.width_of(self, text: Str) -> F64 {
  text.char_list().sum(letter => letter_width(letter)) * @size
}

// The most that a letter takes in bold type, as a share of the font's size.
table letter_width(letter: Char) -> F64 {
  'M' or 'W' or 'm' or 'w' or '%' or '@' => 1.0
  'A'..='Z' or '&'                       => 0.78
  ' '..='~'                              => 0.62
  else                                   => 1.0
}
