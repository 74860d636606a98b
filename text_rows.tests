import ./ragged { Edit, Position, Rect, StaleEdit }

fn cut_line(line: Str, left: Size, width: Size, tool: Editor<Text>) -> (Text, Text) {
  var rows = from_lines([line])
  change = tool.cut(edit rows, Rect { top: 0, left, height: 1, width })
  (to_lines(rows)[0], to_lines(change.removed.rows())[0])
}

test "lines read back as they were" (first: Text, second: Text) {
  expect to_lines(from_lines([first, second])) == [first, second]
}

test "a wide character is taken whole or left whole" {
  expect cut_line("日本語", 1, 4, editor(:include)) == ("", "日本語")
  expect cut_line("日本語", 1, 4, editor(:exclude)) == ("日語", "本")
}

test "an accent or a joined emoji isn't divided" {
  family = "\u{1f468}\u{200d}\u{1f469}\u{200d}\u{1f467}"
  expect cut_line("ae\u{301}{family}", 1, 2, editor(:include)) == ("a", "e\u{301}{family}")
}

test "a tab has the width that was asked for" {
  expect cut_line("\tab", 4, 1, editor(:include, tab_width: 4)) == ("\tb", "a")
}

test "a tab is 8 columns wide by default" {
  expect editor(:include).width(["\t"]) == 8
  expect cut_line("\tab", 7, 1, editor(:include)) == (" ".repeat(7) + "ab", "\t")
  expect cut_line("\tab", 8, 1, editor(:include)) == ("\tb", "a")
}

// Inserts the text in the first row, and returns the undo.
fn type_in(edit rows: List<List<Text>>, column: Size, text: Str) -> Edit<Text> {
  tool = editor(:exclude)
  tool.insert(edit rows, Position { row: 0, column }, tool.block_of(from_lines([text])))
}

test "a tab keeps its width when it's moved off a tab stop, so it should be expanded first" {
  (line, expected) = each(("\tfoo", "\tf"), ("        foo", "  f"))
  var rows = from_lines([line])
  _ = type_in(edit rows, 0, "//")
  copied = editor(:include).copy_block(rows, Rect { top: 0, left: 8, height: 1, width: 3 })
  expect to_lines(copied.rows()) == [expected]
}

test "letters that are typed into an excluded item one at a time come out backward" {
  var rows = from_lines(["\tb"])
  for at, letter in ["X", "Y", "Z"] { _ = type_in(edit rows, 4 + at, letter) }
  expect to_lines(rows) == ["\tZYXb"]
}

test "undoing, and inserting the whole word again, keeps its letters in order" {
  var rows = from_lines(["\tb"])
  var undo = type_in(edit rows, 4, "X")
  for word in ["XY", "XYZ"] {
    _ = undo.apply(edit rows)
    expect to_lines(rows) == ["\tb"]
    undo = type_in(edit rows, 4, word)
  }

  expect to_lines(rows) == ["\tXYZb"]
  _ = undo.apply(edit rows)
  expect to_lines(rows) == ["\tb"]
}

test "an undo fits the rows that its edit left, but may not fit rows made from their lines" {
  line = "\u{915}\u{94d} \u{937}"
  var rows = from_lines([line])
  cut = editor(each(Straddle.all)).cut(edit rows, Rect { top: 0, left: 1, height: 1, width: 1 })
  var remade = from_lines([to_lines(rows)[0]])
  expect rows[0].size == 2 and remade[0].size == 1
  expect cut.inverse.apply(edit remade) fails StaleEdit {}
  expect "{StaleEdit {}}" == "the rows have changed since this edit was made"

  _ = cut.inverse.apply(edit rows)
  expect to_lines(rows) == [line]
}

test "a byte order mark doesn't stay first" {
  tool = editor(each(Straddle.all))
  var rows = from_lines(["\u{feff}ab"])
  _ = tool.insert(edit rows, Position { row: 0, column: 0 }, tool.block_of(from_lines(["#"])))
  expect to_lines(rows) == ["#\u{feff}ab"]
}
