// Lines that keep their endings, which `Str.lines` drops.

// A line runs up to and including an LF. The last one may have none.
pub spec fn lines_of(text: [u8]) -> List<List<u8>> {
  decreases text.size

  if text.size == 0 { return [] }
  end = text.find('\n') else return [text]
  [text[..end + 1]] + lines_of(text[end + 1..])
}

pub spec fn is_one_line(line: [u8]) -> Bool {
  line.size > 0 and every at in 0..line.size - 1 { line[at] != '\n' }
}

pub fn split(text: [u8]) -> List<[u8]> {
  claim result == lines_of(text)

  var lines = List<[u8]>(), rest = text
  while rest.find('\n') is some(end) {
    invariant lines + lines_of(rest) == lines_of(text)

    lines.push(rest[..end + 1])
    rest = rest[end + 1..]
  }

  if not rest.is_empty() { lines.push(rest) }
  lines
}

pub fn without_ending(line: Str) -> Str {
  claim line
    == result
      + if line.ends_with("\r\n") { "\r\n" } else if line.ends_with("\n") { "\n" } else { "" }

  line.strip_suffix("\r\n") else line.trim_suffix("\n")
}

// Adding a line to a text that ends with LF leaves its other lines as they were.
pub proof fn one_more_line(text: [u8], line: [u8]) {
  require text.size == 0 or text[text.size - 1] == '\n', is_one_line(line)
  claim lines_of(text + line) == lines_of(text) + [line]
  decreases text.size

  if text.find('\n') is some(end) {
    one_more_line(text[end + 1..], line)
    prove (text + line).find('\n') == end
  }
}
