// Finds the blank lines of a CSV text. A blank line is outside quotes, and is empty or has only
// spaces and tabs.
import csv

const byte_order_mark = "\u{feff}"
const spacing = ascii_set(" \t")

// The text with only a line ending on each of its blank lines, and all else as it was.
pub spec fn with_blanks_empty(text: [u8]) -> [u8] {
  body = csv.without_bom(text, true)
  text[..text.size - body.size] + kept_lines(body.parts('\n')).join("\n")
}

spec fn kept_lines(lines: [List<u8>]) -> List<List<u8>> {
  range_list(0, lines.size).map(at => kept_line(lines, at))
}

spec fn kept_line(lines: [List<u8>], at: Int) -> List<u8> {
  line = lines.get(at) else return ""
  if not is_blank(lines, at) { line } else if line.ends_with("\r") { "\r" } else { "" }
}

spec fn is_blank(lines: [List<u8>], at: Int) -> Bool {
  0 <= at < lines.size and quotes_in(lines[..at]) % 2 == 0 and has_only_spacing(lines[at])
}

spec fn quotes_in(lines: [List<u8>]) -> Int { lines.sum(line => line.count(byte => byte == '"')) }

spec fn has_only_spacing(line: [u8]) -> Bool {
  every at, byte in line {
    byte == ' ' or byte == '\t' or (byte == '\r' and at == line.size - 1)
  }
}

// Takes the spaces and tabs out of the blank lines, since a CSV reader skips only empty ones. Every
// line keeps its number. If it returns none, the text will do as it is, which saves a copy.
pub fn emptied(text: Str) -> Text? {
  claim match result {
    some(changed) => changed == with_blanks_empty(text)
    none => text == with_blanks_empty(text)
  }

  body = text.trim_prefix(byte_order_mark)
  spec before = body.bytes.parts('\n')
  prove body == csv.without_bom(text, true)
  if not body.split('\n').any(line => is_spaced(line)) {
    prove kept_lines(before) == before
    return none
  }

  var lines = body.split('\n').list()
  for at, is_emptied in find(body) {
    invariant lines.size == before.size
    invariant every done in 0..at { lines[done] == kept_line(before, done) }
    invariant every later in at..lines.size { lines[later] == before[later] }

    if is_emptied { lines[at] = lines[at].trim_start_chars(spacing) }
  }

  prove lines == kept_lines(before)
  text[..text.size - body.size] + lines.join("\n")
}

// The number, from 1, of the first blank line that's between two lines that aren't blank.
pub fn first_gap(text: Str) -> Int? {
  are_blank = find(text.trim_prefix(byte_order_mark))
  first = try are_blank.find(false)
  last = try are_blank.find_last_where(blank => not blank)
  first + (try are_blank[first..last].find(true)) + 1
}

// Says of each line whether it's blank.
fn find(body: Str) -> List<Bool> {
  spec lines = body.bytes.parts('\n')
  claim result.size == lines.size and every at, blank in result { blank == is_blank(lines, at) }

  var are_blank = List<Bool>(), quotes = 0
  for line in body.split('\n') {
    invariant are_blank.size <= lines.size and _rest.remaining() == lines[are_blank.size..]
    invariant quotes == quotes_in(lines[..are_blank.size])

    are_blank.push(quotes % 2 == 0 and looks_blank(line))
    quotes += line.bytes.count(byte => byte == '"')
  }

  are_blank
}

fn is_spaced(line: Str) -> Bool { line.size > 0 and spacing.has(line[0]) and looks_blank(line) }

// A line that ended in CR LF still has its CR.
fn looks_blank(line: Str) -> Bool {
  claim result == has_only_spacing(line)

  rest = line.trim_start_chars(spacing)
  rest == "" or rest == "\r"
}
