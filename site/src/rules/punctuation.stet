// The marks at which a pasted line is cut, and why each job has its own set of them.

// One of these follows the date, and separates the line's cells. A line with none is cut at spaces.
pub const separators = ascii_set("\t,;")

// Whatever may end a cell in some line, so none of them can be inside a time.
pub const cell_breaks = ascii_set("\t,; ")

// In a line that can't be read, a stray quotation mark may stand next to the date or the time too.
pub const stamp_breaks = ascii_set("\t,; \"")

// Breaking at the marks inside dates, times and depths as well leaves each number on its own.
pub const figure_breaks = ascii_set("\t,; \"-/.:")

// What people type around a remark. A tab is left out, since it's no part of a sentence.
pub const around_remarks = ascii_set(",; \"")

// What may pad a cell before its opening quotation mark. A tab there may be the line's separator.
pub const padding = ascii_set(" ")
