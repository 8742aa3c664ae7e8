import ./logs
import ./names { RockList }

fn coal(top: Str, base: Str) -> Text { "{top} | {base} | coal | N1 | - | -" }

fn lost(top: Str, base: Str) -> Text { "{top} | {base} | lost core" }

fn report_on(written: [Text]) -> Text? {
  lines = logs.read_lines(written.join("\n"))
  expect logs.check(lines, RockList.parse("coal | size optional")).is_empty()
  report(lines)
}

test "lengths are exact and have no trailing zeros, and the percentage is rounded down" {
  expect report_on([lost("100", "100.1"), lost("100.1", "100.3"), coal("100.3", "1100.0")])
    == "Recovered 999.7 of 1000 (99.9%)."
  expect report_on([lost("0", "3")]) == "Recovered 0 of 3 (0.0%)."
  expect report_on(["# top", coal(".0", "00.050"), "", lost(".05", "10."), "# end"])
    == "Recovered 0.05 of 10 (0.5%)."
  expect report_on([lost("0", "0.00000000000000000001"), coal(".00000000000000000001", "100")])
    == "Recovered 99.99999999999999999999 of 100 (99.9%)."
}

test "a log with no lost core has no report" {
  expect report_on(["0 | 3 | coal | N1 | 0.002 | clay | no lost core"]) is none
  expect report_on([each("", "# 0 | 3 | lost core")]) is none
}

type Thickness = Int where 1 <= it <= 2500
type Zeros = Int where 0 <= it <= 2
data Piece { millimetres: Thickness, is_lost: Bool, extra_zeros: Zeros }

// A float prints a whole number of millimetres exactly, and with no trailing zeros.
fn in_metres(millimetres: Int) -> Text { "{F64(millimetres) / 1000.0}" }

test "matches a model in whole millimetres" (start: u16, pieces: List<Piece>) {
  var written = List<Text>(), reached = Int(start), recovered = 0
  for piece in pieces {
    top = in_metres(reached)
    reached += piece.millimetres
    base = (F64(reached) / 1000.0).to_fixed(3 + piece.extra_zeros)
    written.push(if piece.is_lost { lost(top, base) } else { coal(top, base) })
    if not piece.is_lost { recovered += piece.millimetres }
  }

  total = reached - start
  if recovered == total {
    expect report_on(written) is none
    return
  }

  tenths = recovered * 1000 / total
  expect report_on(written)
    == "Recovered {in_metres(recovered)} of {in_metres(total)} ({tenths / 10}.{tenths % 10}%)."
}
