// How much of a hole's core was recovered.
import big { Nat }
import ./descriptions { Line }
import ./numbers { Number }

// Exactly `units` / 10^`places`, in the log's own unit.
data Length { units: Nat, places: Size }

// Returns none if no core was lost. The log has to have passed its check, so that its intervals
// fill the whole length from its first top to its last base.
pub fn report(lines: [Line]) -> Text? {
  var first_top: Str? = none, last_base: Str = "", losses = List<Length>()
  for line in lines {
    :interval(interval) = line else continue
    if first_top is none { first_top = interval.top }
    last_base = interval.base
    if descriptions.is_lost_core(interval.rock) {
      losses.push(depth(interval.base).minus(depth(interval.top)))
    }
  }

  if losses.is_empty() { return none }

  total = depth(last_base).minus(depth(try first_top))
  recovered = total.minus(sum(losses))
  "Recovered {recovered.text()} of {total.text()} ({recovered.percent_of(total)}%)."
}

fn depth(written: Str) -> Length {
  number = Number.parse(written) else panic("a checked depth is a number")
  Length { units: number.numerator, places: (written.cut('.').1 else "").size }
}

fn sum(take lengths: List<Length>) -> Length {
  // Otherwise one depth with very many places would slow down every addition after it.
  lengths.sort_by_int(length => length.places)

  var total = Length { units: Nat.zero(), places: 0 }
  for length in lengths { total = total.plus(length) }
  total
}

// Its units, if it were written with that many places.
fn Length.units_at(self, places: Size) -> Nat {
  require places >= @places

  @units.mul(Nat.from_u64(10).pow(places - @places))
}

fn Length.plus(self, other: Length) -> Length {
  places = max(@places, other.places)
  Length { units: @units_at(places).add(other.units_at(places)), places }
}

fn Length.minus(self, other: Length) -> Length {
  places = max(@places, other.places)
  units = @units_at(places).checked_sub(other.units_at(places)) else panic("checked depths go down")
  Length { units, places }
}

// This rounds down, so that a hole with any loss never reads as 100.0.
fn Length.percent_of(self, whole: Length) -> Text {
  places = max(@places, whole.places)
  tenths = @units_at(places).mul(Nat.from_u64(1000)).div_rem(whole.units_at(places))
    else panic("a checked interval has a thickness")
  with_point(tenths.quotient, 1)
}

fn Length.text(self) -> Text { with_point(@units, @places).without_trailing_zeros() }

fn with_point(units: Nat, places: Size) -> Text {
  var digits = units.decimal().pad_start(places + 1, '0')
  if places > 0 { digits.insert(digits.size - places, ".") }
  digits
}
