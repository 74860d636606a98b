// Which fillers an editor accepts. nan.tests has one that doesn't equal itself.
import ragged { Editor, FillerNotOneColumn }
import ./helpers/notation { width_of }

test "the filler has to be one column wide" {
  filler: Char = each('0', '2')
  expect Editor<Char>.new(filler, width_of, :include) fails FillerNotOneColumn { .. }
}

test "the refusal of a wide filler gives its width" {
  expect Editor<Char>.new('2', width_of, :include) fails FillerNotOneColumn { width: 2 }
  expect "{FillerNotOneColumn { width: 2 }}" == "the filler has to be 1 column wide, but it's 2"
}
