// Lays out the words around the chart: the key above it, and the notes below.
import markup
import unicode/wrapping
import ./fonts { Font }
import ./frame { px }

pub const margin = 24.0

const line_height = 18.0

// `sample` is drawn in a box that's 22 pixels wide, with its left middle at the origin.
pub data KeyEntry { sample: Html, words: Text }

pub data Section { heading: Text, lines: List<Text> }

// Returns the key as one row, and how wide a page it needs.
pub fn draw_key(entries: [KeyEntry]) -> (List<Html>, F64) {
  var parts = List<Html>(), x = margin
  for entry in entries {
    parts.push(
      "<g transform='translate({px(x)} 78)'>{entry.sample}<text x='28' y='4'>{entry.words}</text></g>\n"
    )
    x += 42.0 + Font.plain.width_of(entry.words)
  }

  (parts, x)
}

// Returns the sections that have any lines, wrapped to the page, and how tall a page they need.
pub fn draw_notes(sections: [Section], top: F64, page_width: F64) -> (List<Html>, F64) {
  var parts = List<Html>(), y = top
  for section in sections {
    if section.lines.is_empty() { continue }
    y += line_height
    parts.push("<text class='strong' x='{px(margin)}' y='{px(y)}'>{section.heading}</text>\n")
    for line in section.lines {
      rows =
        wrapping.at_spaces(line, page_width - 3.0 * margin, words => Font.plain.width_of(words))
      for at, row in rows {
        y += line_height
        x = if at == 0 { margin } else { margin + 14.0 }
        parts.push("<text x='{px(x)}' y='{px(y)}'>{row}</text>\n")
      }
    }

    y += line_height
  }

  (parts, y)
}
