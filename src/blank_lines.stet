// Finds the blank lines of a CSV text. A blank line is outside quotes, and is empty or has only
// spaces and tabs.

const byte_order_mark = "\u{feff}"
const spacing = ascii_set(" \t")

// The number, from 1, of the first blank line that's between two lines that aren't blank.
pub fn first_gap(text: Str) -> Int? {
  are_blank = find(text.trim_prefix(byte_order_mark).split('\n').list())
  first = try are_blank.find(false)
  last = try are_blank.find_last_where(is_blank => not is_blank)
  first + (try are_blank[first..last].find(true)) + 1
}

// Says of each line whether it's blank. A line that ended in CR LF still has its CR.
fn find(lines: [Str]) -> List<Bool> {
  var are_blank = List<Bool>(), quotes = 0
  for line in lines {
    rest = line.trim_start_chars(spacing)
    are_blank.push(quotes % 2 == 0 and (rest == "" or rest == "\r"))
    quotes += line.count("\"")
  }

  are_blank
}
