import ragged { Rect, Straddle }
import ./helpers/notation { columns, editor, parse, show }

test "a rectangle may reach past short rows and below the last" {
  area = Rect { top: 1, left: 1, height: 9, width: 2 }
  block = editor().copy_block(parse("wxyz|abcd|ef|g|"), area)
  expect show(block.rows()) == "bc|f||"
  expect block.width == 2 and block.height == 9
}

test "included items hang over the edges" {
  block = editor(:include).copy_block(parse("2ab|ab2|4|a2b"), columns(1, 2))
  expect show(block.rows()) == "2a|b2|4|2"
  expect block.strips.map(strip => strip.offset) == [-1, 0, -1, 0]
}

test "excluded items are left behind" {
  block = editor(:exclude).copy_block(parse("2ab|ab2|4|a2b"), columns(1, 2))
  expect show(block.rows()) == "a|b||2"
  expect block.strips.map(strip => strip.offset) == [1, 0, 0, 0]
}

test "a rectangle of no width holds nothing, even inside a wide item" {
  block = editor(each(Straddle.all)).copy_block(parse("3|abc"), columns(1, 0))
  expect show(block.rows()) == "|"
}

test "an item of no width goes with the one before it, or else with the first column" {
  rows = parse("a0b00c|0ab|00")
  either = editor(each(Straddle.all))
  expect show(either.copy_block(rows, columns(0, 1)).rows()) == "a0|0a|00"
  expect show(either.copy_block(rows, columns(1, 1)).rows()) == "b00|b|"
}
