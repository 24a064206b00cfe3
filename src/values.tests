test "a code ignores case and the spaces around it" {
  expect Code.read(" inv-1 ") == Code.read("INV-1") and Code.read("INV-1") != Code.read("INV-2")
  expect Code.read("x".repeat(64)) is not none
  expect Code.read(each("", "  ", "a\nb", "é", "x".repeat(65))) is none
}
