fn sand(top: Str, base: Str) -> Text { "{top} | {base} | sand | 10YR 5/3 | 0.3 | medium sand" }

fn faults_in(lines: [Text]) -> List<Text> {
  check(read_lines(lines.join("\n")), RockList.parse("sand"))
    .map((number, fault) => "{number}: {fault.message}")
}

test "intervals follow each other across notes, from any first depth" {
  expect faults_in([sand("3", "4.5"), "", "# core 2", sand("4.50", "6"), ""]) == []
  expect faults_in([]) == []
}

test "a gap or an overlap of any size is reported on the lower line" {
  expect faults_in([sand("0", "1"), "# core 2", sand("1.00000000000000000001", "2")])
    == ["3: gap: starts at 1.00000000000000000001, but the interval above ends at 1"]
  expect faults_in([sand("0", "1"), sand("0.99", "2")])
    == ["2: overlap: starts at 0.99, but the interval above ends at 1"]
}

test "intervals that are out of order or repeated overlap" {
  expect faults_in([sand("1", "2"), sand(each("0", "1"), "2")])[0].starts_with("2: overlap")
}

test "lost core has to meet the intervals above and below it" {
  expect faults_in([sand("0", "1"), "1 | 2 | lost core", sand("2", "3")]) == []
  expect faults_in([sand("0", "1"), "1.1 | 2 | lost core", sand("1.9", "3")]) == [
    "2: gap: starts at 1.1, but the interval above ends at 1",
    "3: overlap: starts at 1.9, but the interval above ends at 2",
  ]
}

test "a line's errors are joined in one fault" {
  expect faults_in([sand("0", "1"), sand("3", "2")])
    == ["2: gap: starts at 3, but the interval above ends at 1; base 2 should be deeper than top 3"]
}

fn markers_in(lines: [Text]) -> List<Text> {
  check(read_lines(lines.join("\n")), RockList.parse("sandstone\nshale"))
    .map((_, fault) => fault.marker)
}

test "a marker has each of its line's errors, and quotes none of its fields" {
  expect markers_in([
    "0 | 1.5 | sandstone | 10YR 5/3 | 0.25 | medium sand",
    "2 | 2 | shael | 10YR 5/9 | 0.25 | clay",
    "1 | x | shale | N5 | 0 | clay",
    "x | 3 | shale | N5 | y | clay",
    "3 | 4",
  ])
    == [
      "gap: the interval above ends at 1.5; the base should be deeper than the top; "
        + "the rock isn't on the project's list; the color needs a whole chroma from 1 to 8; "
        + "this size is medium sand",
      "overlap: the interval above ends at 2; the base should be a depth such as 12.5; "
        + "the size should be above zero",
      "the top should be a depth such as 12.5; the size should be a number such as 0.25",
      "expected 6 or 7 fields (top | base | rock | color | size in mm | grain class | remark), "
        + "but found 2",
    ]
}

test "one mistake doesn't fault the next line too" {
  middle = each("1 | 2 | sand", sand("1", "two"), sand("one", "2"))
  faults = faults_in([sand("0", "1"), middle, sand("2", "3")])
  expect faults.size == 1 and faults[0].starts_with("2: ")
}

type Step = Int where -1 <= it <= 2

test "matches a model in whole centimetres" (steps: List<(Step, Step)>) {
  var lines = List<Text>(), expected = List<Int>(), depth = 10_000
  for index, (shift, thickness) in steps {
    top = depth + shift
    depth = top + thickness
    lines.push(sand((F64(top) / 100.0).to_fixed(2), (F64(depth) / 100.0).to_fixed(3)))
    if thickness <= 0 or (index > 0 and shift != 0) { expected.push(index + 1) }
  }

  expect check(read_lines(lines.join("\n")), RockList.parse("sand")).keys() == expected
}

test "any text gets an answer" (text: Text) { _ = faults_in([text]) }
