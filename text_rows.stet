// Lines of text as ragged rows. An item is a grapheme, which is what a person sees as one
// character, and is as wide as it is in a terminal. The filler is a space.

pub module

import unicode
import ./ragged { Editor, Straddle }

// An item's width can't depend on where it is, so every tab counts as tab_width columns. That
// matches a terminal only while the tab starts on a tab stop, and an edit can move it off one, even
// in indentation. To keep to a terminal's columns, expand every tab to spaces first.
pub fn editor(straddle: Straddle, tab_width: Size = 8) -> Editor<Text> {
  Editor<Text>.new(" ", grapheme_width(_, tab_width), straddle) catch _ {
    panic("a space is one column wide")
  }
}

fn grapheme_width(grapheme: Text, tab_width: Size) -> Size {
  if grapheme == "\t" { tab_width } else { unicode.display_width(grapheme) }
}

// The lines shouldn't have their line endings or a byte order mark, which would count as content.
// Keep the rows for as long as their undos, which may not fit rows that are made again from lines.
pub fn from_lines(lines: [Str]) -> List<List<Text>> {
  lines.map(line => unicode.graphemes(line).map(grapheme => copy grapheme))
}

pub fn to_lines(rows: [List<Text>]) -> List<Text> { rows.map(row => row.join("")) }
