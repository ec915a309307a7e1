// The six columns that a results file needs.
import ./names { key_of }

pub type Column = session | race | distance | boat | time | crew

pub fn Column.has_heading(self, heading: Str) -> Bool { key_of(heading) == @name }
