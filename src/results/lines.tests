// What the tests expect for a stray quote, or a line break in a cell.
pub const open_quote =
  "a quote isn't closed on this line, so close the quote or remove the line break"
