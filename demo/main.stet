// Moves a column of a text table, and then slides part of a pattern in a step sequencer.
import ragged { Editor, Position, Rect }
import ../text_rows

fn print_section(title: Str, lines: [Text]) {
  Console.print(title)
  for line in lines { Console.print("  |{line}|") }
}

fn edit_table() {
  editor = text_rows.editor(:include)
  var rows = text_rows.from_lines(["tea   12 kg", "抹茶  3  kg", "salt", "rice  40 kg"])
  print_section("A table", text_rows.to_lines(rows))

  cut = editor.cut(edit rows, Rect { top: 0, left: 6, height: 4, width: 3 })
  print_section("Cut the amounts", text_rows.to_lines(rows))

  undo_insert = editor.insert(edit rows, Position { row: 0, column: 12 }, cut.removed)
  print_section("Paste them past the ends of the rows", text_rows.to_lines(rows))

  _ = undo_insert.apply(edit rows)
  _ = cut.inverse.apply(edit rows)
  print_section("Undo both", text_rows.to_lines(rows))
}

// A note has a pitch, and lasts for some steps.
type Sound = rest | note(Char, Size)

fn steps(sound: Sound) -> Size {
  if sound is :note(_, length) { length } else { 1 }
}

fn draw(track: [Sound]) -> Text {
  var line = ""
  for sound in track {
    match sound {
      :rest => line.add(".")
      :note(pitch, length) => line.add("{pitch}".pad_end(length, '='))
    }
  }

  line
}

fn edit_pattern() {
  var editor = Editor<Sound>.new(:rest, steps, :include)
  var tracks: List<List<Sound>> = [
    [:note('C', 1), :rest, :note('E', 1), :note('G', 1), :rest, :note('A', 2)],
    [:note('F', 3), :note('D', 1)],
    [:note('B', 1)],
  ]

  second_beat = Rect { top: 0, left: 2, height: 3, width: 2 }
  fourth_beat = Position { row: 0, column: 6 }
  print_section("A pattern", tracks.map(track => draw(track)))

  change = editor.slide(edit tracks, second_beat, fourth_beat)
  print_section("Slide beat 2 to beat 4, including held notes", tracks.map(track => draw(track)))
  print_section("That removed", change.removed.rows().map(track => draw(track)))

  _ = change.inverse.apply(edit tracks)
  editor.straddle = :exclude
  _ = editor.slide(edit tracks, second_beat, fourth_beat)
  print_section("Undo, and slide again, excluding held notes", tracks.map(track => draw(track)))
}

fn main() {
  edit_table()
  edit_pattern()
}
