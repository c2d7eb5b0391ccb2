test "the sheet is as large as its ticket says" {
  layout = Layout.new(proof_sheet())
  expect layout.shapes().size == 10_000
  expect layout.constants.size == 300
  expect layout.constants.count(constant => constant.is_locked) == 30
}
