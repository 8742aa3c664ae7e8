// What's wrong with a line, in the two wordings that the geologist sees.

// `message` is listed on standard error. `marker` goes above the line in the editor, and quotes
// nothing from it, or a search and replace that mends the line would edit the marker too.
pub data Fault { message: Text, marker: Text }

// Each faulty line's fault, in order, by its line number from 1.
pub type Faults = Map<Int, Fault>

pub fn Fault.in_field(field: Str, written: Str, reason: Str) -> Fault {
  Fault { message: "{field} \"{written}\" {reason}", marker: "the {field} {reason}" }
}

pub fn Fault.join(parts: [Fault]) -> Fault {
  Fault {
    message: parts.map(part => part.message).join("; "),
    marker: parts.map(part => part.marker).join("; "),
  }
}
