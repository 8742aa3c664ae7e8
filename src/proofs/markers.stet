part of markers

proof fn join_then_split(lines: [[u8]]) {
  require lines.size > 0, every line in lines { not line.has('\n') }
  decreases lines.size
  claim lines.join("\n").parts('\n') == lines

  if lines.size > 1 { join_then_split(lines[..lines.size - 1]) }
}

spec fn only(lines: [[u8]], written: Set<List<u8>>) -> [[u8]] {
  lines.filter(line => written.has(line.trim_end()))
}

proof fn only_written_lines_remain(lines: [[u8]], written: Set<List<u8>>, markers: Set<List<u8>>) {
  require every line in lines { written.has(line.trim_end()) != markers.has(line.trim_end()) }
  decreases lines.size
  claim without(lines, markers) == only(lines, written)

  if lines.size > 0 {
    only_written_lines_remain(lines[..lines.size - 1], written, markers)
  }
}

proof fn head_is_kept(text: [u8], body: [u8]) {
  require not body.starts_with(bom)
  decreases text.size
  claim head_of(head_of(text) + body) == head_of(text)

  if text.strip_prefix(bom) is some(rest) { head_is_kept(rest, body) }
}
