import system { FakeStdout }

test "the demo prints what README.md shows" {
  var stdout = FakeStdout.new()
  code = with Console = edit stdout { main() }
  expect code == 0
  expect stdout.out.utf8_lossy().lines() == [
    "Lines of memory that each day's recorded visits touch",
    "day  breadth first  before  after  first in memory",
    "  1           7449    7449   5083  Çukur",
    "  2           7560    5238   5188  Çukur",
    "  3           7635    5255   5197  Çukur",
    "  4           7522    5215   5177  Şahsiyet",
    "  5           7610    5178   5151  Şahsiyet",
    "  6           7611    5180   5166  Şahsiyet",
  ]
}
