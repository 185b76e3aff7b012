// The types and the tables that several files of tests share.

pub type Few = Int where 0 <= it <= 4

// The kinds of blank line that the tests put in their tables.
pub table Blank | text: Str {
  empty         | ""
  space         | " "
  tab           | "\t"
  mixed         | " \t  "
}
