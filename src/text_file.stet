// What scripts and font sheets have in common as files.

// LF ends a line, along with any CRs just before it, and so does any other CR. A byte order mark is
// dropped.
pub fn lines_of(file: Str) -> List<Str> {
  parts = file.trim_prefix("\u{feff}").lines()
  var lines = List<Str>()
  for at, part in parts {
    has_lf = at < parts.size - 1 or file.ends_with("\n")
    text = if has_lf { part.trim_end_chars("\r") } else { part.trim_suffix("\r") }
    for line in text.split('\r') { lines.push(line) }
  }

  lines
}
