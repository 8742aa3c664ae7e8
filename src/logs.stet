// A hole's whole log: each line by itself, and each interval against the one above.
import ./descriptions { Description, Line }
import ./faults { Fault, Faults }
import ./names { RockList }
import ./numbers { Number }

pub fn read_lines(text: Str) -> List<Line> {
  claim result.size == text.parts('\n').size
  claim every index, line in text.parts('\n') { result[index] == descriptions.read_line(line) }

  text.split('\n').list().map(descriptions.read_line)
}

pub spec fn intervals(lines: [Line]) -> [Description] {
  last = lines.last() else return []
  intervals(lines[..lines.size - 1])
    + if last is :interval(description) { [description] } else { [] }
}

pub spec fn meets(upper: Description, lower: Description) -> Bool {
  Number.parse(upper.base) is some(base)
    and Number.parse(lower.top) is some(top)
    and numbers.is_equal(top, base)
}

pub spec fn is_valid(lines: [Line], rocks: RockList) -> Bool {
  column = intervals(lines)
  (every line in lines { line is not :unreadable(_) })
    and (every description in column { descriptions.is_valid(description, rocks) })
    and (every i in 1..column.size { meets(column[i - 1], column[i]) })
}

// The interval that the line after these has to meet. There's none if an unreadable line is nearer.
spec fn nearest_interval(lines: [Line]) -> Description? {
  match try lines.last() {
    :note => nearest_interval(lines[..lines.size - 1])
    :interval(description) => description
    :unreadable(_) => none
  }
}

spec fn has_gap_or_overlap(upper: Description, lower: Description) -> Bool {
  Number.parse(upper.base) is some(base)
    and Number.parse(lower.top) is some(top)
    and not numbers.is_equal(top, base)
}

pub spec fn is_faulty(lines: [Line], line_number: Int, rocks: RockList) -> Bool {
  line = lines.get(line_number - 1) else return false
  match line {
    :note => false
    :unreadable(_) => true
    :interval(description) => not descriptions.is_valid(description, rocks)
      or (nearest_interval(lines[..line_number - 1]) is some(upper)
        and has_gap_or_overlap(upper, description))
  }
}

pub fn check(lines: [Line], rocks: RockList) -> Faults {
  claim result.is_empty() == is_valid(lines, rocks)
  claim every number: Int { result.has(number) == is_faulty(lines, number, rocks) }

  var faults = Map<Int, Fault>()
  var above: Description? = none
  for index, line in lines {
    invariant faults.is_empty() == is_valid(lines[..index], rocks)
    invariant if faults.is_empty() { above == intervals(lines[..index]).last() }
    invariant above == nearest_interval(lines[..index])
    invariant every number: Int {
      faults.has(number) == (number <= index and is_faulty(lines, number, rocks))
    }

    match line {
      :note => {}
      :unreadable(reason) => {
        faults[index + 1] = Fault { message: reason, marker: reason }
        above = none  // The line may be an interval, so a gap below it would be a guess.
      }
      :interval(description) => {
        var errors = description.errors(rocks)
        if above is some(upper) and contact_error(upper, description) is some(error) {
          errors.insert(0, error)
        }

        if not errors.is_empty() { faults[index + 1] = Fault.join(errors) }
        above = description
      }
    }
  }

  faults
}

// A depth that isn't a number is reported by its own line's check, and not again here.
fn contact_error(upper: Description, lower: Description) -> Fault? {
  claim (result is not none) == has_gap_or_overlap(upper, lower)

  kind = match (try Number.parse(lower.top)).compare(try Number.parse(upper.base)) {
    :equal => return none
    :greater => "gap"
    :less => "overlap"
  }

  above = "the interval above ends at {upper.base}"
  Fault { message: "{kind}: starts at {lower.top}, but {above}", marker: "{kind}: {above}" }
}

// Wherever two intervals are in a valid log, the later one never starts above the other's base.
pub proof fn no_depth_is_logged_twice(lines: [Line], rocks: RockList, upper: Int, lower: Int) {
  require is_valid(lines, rocks), 0 <= upper < lower < intervals(lines).size
  decreases lower
  claim Number.parse(intervals(lines)[upper].base) is some(base)
    and Number.parse(intervals(lines)[lower].top) is some(top)
    and not numbers.is_less(top, base)

  prove descriptions.goes_down(intervals(lines)[lower - 1])
  prove meets(intervals(lines)[lower - 1], intervals(lines)[lower])

  if upper < lower - 1 { no_depth_is_logged_twice(lines, rocks, upper, lower - 1) }
}
