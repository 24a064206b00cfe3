import json

test "a code ignores case and the spaces around it" {
  expect Code.read(" inv-1 ") == Code.read("INV-1") and Code.read("INV-1") != Code.read("INV-2")
  expect Code.read("x".repeat(64)) is not none
  expect Code.read(each("", "  ", "a\nb", "é", "x".repeat(65))) is none
}

table Space | text: Str {
  plain     | " "
  tab       | "\t"
  line      | "\r\n"
  no_break  | "\u{a0}"
  wide      | "\u{3000}"
  line_end  | "\u{2028}"
}

fn spaces(kinds: [Space]) -> Text { kinds.map(kind => kind.text).join("") }

// The name as it's saved and shown, after a client has sent it.
fn name_from(typed: Str) -> Text? { "{try json.try_decode<Name>(json.quote(typed))}" }

test "a name is the same however it's spaced" (before: List<Space>, gap: Space, more: List<Space>) {
  typed = "{spaces(before)}Big{gap.text}{spaces(more)}Café{spaces(more)}"
  expect name_from(typed) == "Big Café"
}

test "a name is one line that's safe to print" (typed: Text) {
  name = name_from(typed) else return
  expect not name.char_list().any(c => c.is_unsafe_to_print())
  expect name_from(name) == name
}

test "a name has 1 to 100 characters" {
  expect name_from("é".repeat(100)) is not none
  expect name_from(each("", " ", "\u{200b}", "é".repeat(101))) is none
}
