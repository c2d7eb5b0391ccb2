test "the sheet has 10,000 shapes and 300 constants, of which a tenth are locked" {
  layout = Layout.new(proof_sheet())
  expect layout.shapes().size == 10_000
  expect layout.constants.size == 300
  expect layout.constants.count(constant => constant.is_locked) == 30
}
