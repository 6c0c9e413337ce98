import ./sketches { drawings }

// Shows each file's earlier position, or "-" if it has none.
fn origins(found: Pairs) -> Text {
  found.panel_of.map(partner => if partner is some(panel) { "{panel}" } else { "-" }).join("")
}

fn content_origins(before: Str, after: Str) -> Text {
  origins(by_content(drawings(before), drawings(after)))
}

test "content finds a drawing after an insert, a cut or a move" {
  expect content_origins("ABC", "NABC") == "-012"
  expect content_origins("ABC", "AC") == "02"
  expect content_origins("ABC", "CAB") == "201"
  expect content_origins("", "A") == "-" and content_origins("A", "") == ""
}

test "content alone doesn't match duplicates" {
  expect content_origins("AXX", "AX") == "0-"
  expect content_origins("AX", "XAX") == "-0-"
}
