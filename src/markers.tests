import ./faults { Fault }

fn fault_of(marker: Str) -> Fault { Fault { message: "not for the editor", marker } }

fn marking(text: Str, faults: [(Int, Text)]) -> Marked {
  mark(text, Map.of(faults, ((number, marker)) => (number, fault_of(marker))))
}

test "a marker goes above each faulty line, and ends as that line does" {
  expect marking("a\nb\nc", [(1, "x"), (3, "y")]).text == "!! x\na\nb\n!! y\nc"
  expect marking("a\r\nb\r\n", [(2, "x")]).text == "a\r\n!! x\r\nb\r\n"
  expect marking("a\n", []).text == "a\n"
}

test "a marker above a last line with no ending ends as the line before it does" {
  expect marking("a\nb\r\nc", [(3, "x")]).text == "a\nb\r\n!! x\r\nc"
  expect marking("a\r\nb\nc", [(3, "x")]).text == "a\r\nb\n!! x\nc"
  expect marking("a\nb\r", [(2, "x")]).text == "a\n!! x\nb\r"
}

test "a byte-order mark stays at the start of the file" {
  expect marking("\u{feff}a", [(1, "x")]).text == "\u{feff}!! x\na"

  // The editor drops one of two, and so brings the second to the start.
  marked = marking("\u{feff}\u{feff}!! x\na", [(2, "x")])
  expect marked.unmark(marked.text.trim_prefix("\u{feff}")) == "\u{feff}!! x\na"
}

test "a line that reads like a marker is kept" {
  marked = marking("!! x\n!!! x\n", [(1, "x")])
  expect marked.text == "!!!! x\n!! x\n!!! x\n"
  expect marked.unmark(marked.text) == "!! x\n!!! x\n"
}

test "markers come out of an edited draft, and nothing else does" {
  marked = marking("a\nb\n", [(1, "x"), (2, "y")])
  expect marked.unmark("new\n!! y\nB\n!! x\nA\n") == "new\nB\nA\n"
  expect marked.unmark("a\n!! y\nb\n!! ask Ann\n") == "a\nb\n!! ask Ann\n"
  expect marked.unmark("!! x\r\na\r\n!! y\r\nb\r\n") == "a\r\nb\r\n"
  expect marked.unmark("!! x\na\n!! y b\n") == "a\n!! y b\n"
}

table Piece | text: Str {
  newline   | "\n"
  cr        | "\r"
  space     | " "
  bang      | "!"
  marker    | "!! x"
  bom       | "\u{feff}"
}

fn faults_at(pieces: [(Piece, Bool)], message: Str) -> Faults {
  var faults = Map<Int, Fault>()
  for index, (_, is_faulty) in pieces {
    if is_faulty { faults[index + 1] = fault_of(message) }
  }

  faults
}

// What an editor may do to a whole file as it saves it, with no edit by the geologist.
type Habit = add_bom | drop_bom | end_with_crlf | end_with_lf

fn resaved(text: Str, habit: Habit) -> Text {
  match habit {
    :add_bom => "\u{feff}" + text.trim_prefix("\u{feff}")
    :drop_bom => text.trim_prefix("\u{feff}")
    :end_with_crlf => text.replace("\r\n", "\n").replace("\n", "\r\n")
    :end_with_lf => text.replace("\r\n", "\n")
  }
}

test "markers make no difference to what an editor's habits do to a draft" (
  pieces: List<(Piece, Bool)>,
  habit: Habit,
) {
  text = pieces.map(((piece, _)) => piece.text).join("")
  marked = mark(text, faults_at(pieces, "x"))
  expect marked.unmark(resaved(marked.text, habit)) == resaved(text, habit)
}

// Whether any line of `text` ends with CR LF, and whether any ends with LF alone.
fn endings_of(text: Str) -> (Bool, Bool) {
  (text.contains("\r\n"), text.count("\n") > text.count("\r\n"))
}

// An editor tells a Windows file by its endings, and one that's different changes how it shows all.
test "markers bring no kind of line ending that a draft doesn't have" (
  pieces: List<(Piece, Bool)>,
  habit: Habit,
) {
  text = resaved(pieces.map(((piece, _)) => piece.text).join(""), habit)
  shown = mark(text, faults_at(pieces, "x")).text
  if text.has('\n') {
    expect endings_of(shown) == endings_of(text)
  } else {
    expect not shown.contains("\r\n")
  }
}

test "any draft comes back exactly" (pieces: List<(Piece, Bool)>, message: Text?) {
  text = pieces.map(((piece, _)) => piece.text).join("")
  faults = faults_at(pieces, message else "x")
  marked = mark(text, faults)
  expect marked.unmark(marked.text) == text

  line_count = text.count("\n") + 1
  expect marked.text.count("\n") + 1 == line_count + faults.count((line, _) => line <= line_count)
}
