import system { FakeLog, FakeStdout }

test "the demo prints each step" {
  var stdout = FakeStdout.new()
  code = with Console = edit stdout, Log = FakeLog.new() { main() }
  expect code == 0
  expect stdout.out.utf8_lossy() == """
    A table
      |tea   12 kg|
      |抹茶  3  kg|
      |salt|
      |rice  40 kg|
    Cut the amounts
      |tea   kg|
      |抹茶  kg|
      |salt|
      |rice  kg|
    Paste them past the ends of the rows
      |tea   kg    12|
      |抹茶  kg    3|
      |salt|
      |rice  kg    40|
    Undo both
      |tea   12 kg|
      |抹茶  3  kg|
      |salt|
      |rice  40 kg|
    A pattern
      |C.EG.A=|
      |F==D|
      |B|
    Slide beat 2 to beat 4, including held notes
      |C.....EG|
      |....F==D|
      |B|
    That removed
      |A=|
      ||
      ||
    Undo, and slide again, excluding held notes
      |C....A=EG|
      |F==....D|
      |B|

    """
}
