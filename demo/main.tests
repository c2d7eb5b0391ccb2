import system { FakeLog, FakeStdout }

test "the demo ranks its edits, and paints the best" {
  var stdout = FakeStdout.new()
  code = with Console = edit stdout, Log = FakeLog.new() { main() }
  expect code == 0
  printed = stdout.out.utf8_lossy()
  expect printed.contains("""
    Drag it to 32:
      gap 2 -> 6 also shifts shapes [2, 3, 5]
      logo 10 -> 16 also shifts shapes [1, 2, 3, 5]
      margin 2 -> 14 also shifts shapes [1, 2, 3, 5]
      not width: locked
      not tiles: no_value
    """)

  expect printed.contains("..@@@@@@@@@@......########......########......########..")
}
