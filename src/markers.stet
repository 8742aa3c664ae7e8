// Puts a marker line above each faulty line of a draft, and takes the markers out again.
//
// A marker is recognized by its whole text, and not by how it starts. So a line of the geologist's
// own is never taken for one, even after it has been joined to a marker by a slip in the editor.
part proofs/markers

import ./faults { Faults }

pub const prefix = "!! "
const bom = "\u{feff}"

pub type Marked { pub readonly text: Text, markers: Set<List<u8>> }

// The byte-order marks that `text` starts with. They belong to the file and not to its first line,
// since an editor may add or drop one unseen.
spec fn head_of(text: [u8]) -> [u8] {
  claim text.starts_with(result) and not text[result.size..].starts_with(bom)

  if text.strip_prefix(bom) is some(rest) { bom + head_of(rest) } else { [] }
}

spec fn lines_of(text: [u8]) -> [[u8]] { text[head_of(text).size..].parts('\n') }

fn cut_head(text: Str) -> (Str, Str) {
  claim result.0 == head_of(text) and result.1 == text.bytes[result.0.size..]

  var body = text
  while body.strip_prefix(bom) is some(rest) {
    invariant head_of(text) == text.bytes[..text.size - body.size] + head_of(body)

    body = rest
  }

  (text[..text.size - body.size], body)
}

// Whether `marker` is two or more !s, a space and the message on one line, and then a CR if it's to
// end with CR LF.
spec fn is_marker(marker: [u8], message: [u8], is_crlf: Bool) -> Bool {
  rest = " " + message.replace("\n", " ") + if is_crlf { "\r".bytes } else { [] }
  marker.ends_with(rest)
    and marker.size >= rest.size + 2
    and every at in 0..marker.size - rest.size { marker[at] == '!' }
}

// A marker ends as its line does. The last of `lines` has no ending, so its marker ends as the line
// before it does, or with LF if there's none.
spec fn needs_crlf(lines: [[u8]], index: Int) -> Bool {
  at = min(index, lines.size - 2)
  at >= 0 and lines[at].ends_with("\r")
}

// Whether `shown` is the first `count` of `lines`, with one marker just above each that has a
// fault, and nothing else.
pub spec fn is_marking(shown: [[u8]], lines: [[u8]], count: Int, faults: Faults) -> Bool {
  if count <= 0 { return shown.is_empty() }
  if count > lines.size or shown.last() != lines[count - 1] { return false }

  above = shown[..shown.size - 1]
  fault = faults.get(count) else return is_marking(above, lines, count - 1, faults)
  above.last() is some(marker)
    and is_marker(marker, fault.marker, needs_crlf(lines, count - 1))
    and is_marking(above[..above.size - 1], lines, count - 1, faults)
}

spec fn has_line(lines: [[u8]], trimmed: [u8]) -> Bool {
  any line in lines { line.trim_end() == trimmed }
}

pub fn mark(text: Str, faults: Faults) -> Marked {
  claim result.unmark(result.text) == text
  claim head_of(result.text) == head_of(text)
  claim is_marking(lines_of(result.text), lines_of(text), lines_of(text).size, faults)

  // So whatever is typed in the editor, `unmark` takes out just the lines that this call added.
  claim every line: List<u8> {
    result.markers.has(line)
      == (has_line(lines_of(result.text), line) and not has_line(lines_of(text), line))
  }

  (head, body) = cut_head(text)
  lines = body.split('\n').list()
  written = Set.of(lines.map(line => copy line.trim_end().bytes))
  var marked = List<Text>(), markers = Set<List<u8>>()
  for index, line in lines {
    invariant every each in marked { not each.has('\n') }
    invariant every marker in markers { not written.has(marker) }
    invariant only(marked, written) == lines[..index]
    invariant every each in marked { written.has(each.trim_end()) or markers.has(each.trim_end()) }
    invariant is_marking(marked, lines, index, faults)
    invariant every marker in markers { has_line(marked, marker) }
    invariant if index > 0 {
      marked.size > 0 and not marked[0].starts_with(bom)
    } else {
      marked.is_empty()
    }

    if faults.get(index + 1) is some(fault) {
      is_crlf = if index < lines.size - 1 {
        line.ends_with("\r")
      } else {
        index > 0 and lines[index - 1].ends_with("\r")
      }

      marker = new_marker(fault.marker, is_crlf, written)
      markers.add(marker.trim_end().bytes)
      marked.push(marker)
    }

    marked.push(line)
  }

  proof join_then_split(marked)
  prove marked.join("\n").parts('\n') == marked
  proof parts_rejoin(body, lines, "\n")
  prove lines.join("\n") == body
  proof only_written_lines_remain(marked, written, markers)
  prove without(marked, markers) == lines
  proof head_is_kept(text, marked.join("\n"))
  Marked { text: head + marked.join("\n"), markers }
}

// Returns a line that's unlike all the lines that were written.
fn new_marker(message: Str, is_crlf: Bool, written: Set<List<u8>>) -> Text {
  claim not result.has('\n') and not written.has(result.trim_end())
  claim is_marker(result, message, is_crlf)

  var marker = prefix + message.replace("\n", " ")
  if is_crlf { marker.push('\r') }
  while written.has(marker.trim_end()) { marker = "!" + marker }
  marker
}

// Takes this draft's markers out of an edited copy, even if the editor changed its line endings or
// its byte-order mark.
pub fn Marked.unmark(self, edited: Str) -> Text {
  claim result == head_of(edited) + without(lines_of(edited), @markers).join("\n")

  (head, body) = cut_head(edited)
  lines = body.split('\n').list()
  var kept = List<Str>()
  for index, line in lines {
    invariant kept == without(lines[..index], @markers)

    if not @markers.has(line.trim_end()) { kept.push(line) }
  }

  head + kept.join("\n")
}

spec fn without(lines: [[u8]], markers: Set<List<u8>>) -> [[u8]] {
  lines.filter(line => not markers.has(line.trim_end()))
}
