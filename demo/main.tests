import system { FakeStdout }

test "the demo prints what README.md shows" {
  var stdout = FakeStdout.new()
  code = with Console = edit stdout { main() }
  expect code == 0
  expect stdout.out.utf8_lossy().lines() == [
    "Lines of memory that each day's recorded visits touch",
    "day  breadth first  before  after  first in memory",
    "  1           7449    7449   5076  Çukur",
    "  2           7560    5228   5152  Çukur",
    "  3           7635    5260   5182  Çukur",
    "  4           7522    5219   5136  Şahsiyet",
    "  5           7610    5195   5146  Şahsiyet",
    "  6           7611    5195   5170  Şahsiyet",
  ]
}
