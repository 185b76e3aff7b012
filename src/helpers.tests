// The kinds of blank line that the tests put in their tables.
pub table Blank | text: Str {
  empty         | ""
  space         | " "
  tab           | "\t"
  mixed         | " \t  "
}
