// The options that take several values, with commas between them, as in `1,4,16`.
import ./keeper { Bound, Step }
import ./plan { Count }

pub data Steps { items: List<Step> }
pub data Counts { items: List<Count> }
pub data Bounds { items: List<Bound> }

pub Steps is Shown {
  fn text(self) -> Text { joined(@items) }
}

pub Counts is Shown {
  fn text(self) -> Text { joined(@items) }
}

pub Bounds is Shown {
  fn text(self) -> Text { joined(@items) }
}

pub Steps is FromText {
  misfit = "must be numbers above 0, as in 0.1,0.5"
  fn read(text: Str) -> Steps? {
    Steps { items: try parse(text, item => Step.of(try item.to_float())) }
  }
}

pub Counts is FromText {
  misfit = "must be integers of at least 1, as in 1,4,16"
  fn read(text: Str) -> Counts? {
    Counts { items: try parse(text, item => Count.of(try item.to_int())) }
  }
}

pub Bounds is FromText {
  misfit = "must be integers of at least 0, as in 0,4,16"
  fn read(text: Str) -> Bounds? {
    Bounds { items: try parse(text, item => Bound.of(try item.to_int())) }
  }
}

// Returns none if any item is refused.
fn parse<T>(text: Str, parse_item: fn(Str) -> T?) -> List<T>? {
  var items = List<T>()
  for item in text.split(',') { items.push(try parse_item(item)) }
  items
}

fn joined<T: Shown>(items: [T]) -> Text { items.map(item => "{item}").join(",") }
