fn marking(text: Str, faults: [(Int, Text)]) -> Marked { mark(text, Map.of_pairs(faults)) }

test "a marker goes above each faulty line, and ends as that line does" {
  expect marking("a\nb\nc", [(1, "x"), (3, "y")]).text == "!! x\na\nb\n!! y\nc"
  expect marking("a\r\nb\r\n", [(2, "x")]).text == "a\r\n!! x\r\nb\r\n"
  expect marking("a\n", []).text == "a\n"
}

test "a line that reads like a marker is kept" {
  marked = marking("!! x\n!!! x\n", [(1, "x")])
  expect marked.text == "!!!! x\n!! x\n!!! x\n"
  expect marked.unmark(marked.text) == "!! x\n!!! x\n"
}

test "markers come out of an edited draft, and nothing else does" {
  marked = marking("a\nb\n", [(1, "x"), (2, "y")])
  expect marked.unmark("new\n!! y\nB\n!! x\nA\n") == "new\nB\nA\n"
  expect marked.unmark("a\n!! y\nb\n!! ask Ann\n") == "a\nb\n!! ask Ann\n"
  expect marked.unmark("!! x\r\na\r\n!! y\r\nb\r\n") == "a\r\nb\r\n"
  expect marked.unmark("!! x\na\n!! y b\n") == "a\n!! y b\n"
}

table Piece | text: Str {
  newline   | "\n"
  cr        | "\r"
  space     | " "
  bang      | "!"
  marker    | "!! x"
  bom       | "\u{feff}"
}

test "any draft comes back exactly" (pieces: List<(Piece, Bool)>, message: Text?) {
  text = pieces.map(((piece, _)) => piece.text).join("")
  var faults = Map<Int, Text>()
  for index, (_, is_faulty) in pieces {
    if is_faulty { faults[index + 1] = message else "x" }
  }

  marked = mark(text, faults)
  expect marked.unmark(marked.text) == text

  line_count = text.count("\n") + 1
  expect marked.text.count("\n") + 1 == line_count + faults.count((line, _) => line <= line_count)
}
