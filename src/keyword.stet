// The words that begin a statement.

// Where a meal or a supplement that begins with a keyword needs quotes.
pub type Reserved = everywhere | at_line_start_in_rotation | nowhere

pub table Keyword | reserved: Reserved {
  animal          | :everywhere
  start           | :everywhere
  feed            | :everywhere
  on              | :everywhere
  fast            | :everywhere
  from            | :nowhere
  end             | :nowhere
  add             | :at_line_start_in_rotation
}
