// How much of a hole's core was recovered.
import ./descriptions { Line }
import ./numbers { Number }

// Returns none if no core was lost. The log has to have passed its check, so that its intervals
// fill the whole length from its first top to its last base.
pub fn report(lines: [Line]) -> Text? {
  var first_top: Str? = none, last_base: Str = "", losses = List<Number>()
  for line in lines {
    :interval(interval) = line else continue
    if first_top is none { first_top = interval.top }
    last_base = interval.base
    if descriptions.is_lost_core(interval.rock) {
      losses.push(depth(interval.base).minus(depth(interval.top)))
    }
  }

  if losses.is_empty() { return none }

  total = depth(last_base).minus(depth(try first_top))
  recovered = total.minus(numbers.sum(losses))

  // This rounds down, so that a hole with any loss never reads as 100.0.
  percent = recovered.percent_of(total) else panic("a checked interval has a thickness")
  "Recovered {length_text(recovered)} of {length_text(total)} ({percent.text()}%)."
}

fn depth(written: Str) -> Number {
  Number.parse(written) else panic("a checked depth is a number")
}

fn length_text(length: Number) -> Text { length.text().without_trailing_zeros() }
