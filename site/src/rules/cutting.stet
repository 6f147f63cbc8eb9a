// Cuts pasted text into lines, and a line into cells. rows.stet judges what the cells say.
// A line is a *stamp*, which is a date and perhaps a time, and then a depth, and then any remarks.
import ./cells
import ./punctuation { separators }
import ./remarks

pub fn lines_of(text: Str) -> List<Str> {
  if text.has('\n') { text.lines() } else { text.split('\r').list() }
}

fn trimmed(line: Str) -> Str { line.trim_prefix("\u{feff}").trim() }

// A blank line counts as one.
pub fn is_comment(line: Str) -> Bool {
  trimmed(line).is_empty() or (trimmed(line).starts_with("#") and not has_hidden_date(line))
}

// A spreadsheet fills a cell with # when its date or its time is too wide to show, and with an
// error when its formula fails.
fn is_hidden(cell: Str) -> Bool {
  cell is "#N/A" | "#VALUE!" | "#REF!" or (cell.size >= 3 and cell.bytes.all(byte => byte == '#'))
}

// Whether a line has hashes or an error in place of a date, and then a depth.
fn has_hidden_date(line: Str) -> Bool {
  row_cells = cut(line).cells
  depth = row_cells.get(stamp_size(row_cells, cell => is_hidden(cell) or is_time(cell))) else ""
  cells.read_depth(depth) is some(:measured(_) | :trace) and is_hidden(row_cells[0])
}

// Whether a line begins with a digit, or has a number that could be a day, a year or a depth, as a
// row with a mistyped or hidden date does. A longer one, as in "Station 43003", can be in a
// heading.
pub fn has_figure(line: Str) -> Bool {
  words = trimmed(line).split_in(punctuation.figure_breaks).filter(word => not word.is_empty())
  first = words.first() else return false
  first[0].is_digit()
    or words.any(word => word[0].is_digit() and word.size <= 4)
    or has_hidden_date(line)
}

// How many of a line's cells or words are its stamp. Its callers differ only in what they let pass
// for a time.
fn stamp_size<T>(parts: [T], passes_for_time: fn(T) -> Bool) -> Int {
  if parts.get(1) is some(second) and passes_for_time(second) { 2 } else { min(parts.size, 1) }
}

fn is_time(part: Str) -> Bool { cells.read_time(part) is not none }

// A stamp as it's written, and the cells after it.
pub data Split { date: Str, time: Str?, rest: [Text] }

// The time may share the date's cell, or else have the next one.
pub fn split_stamp(row_cells: [Text]) -> Split {
  (date, joined_time) = split_date_and_time(row_cells[0])
  size = stamp_size(row_cells, cell => joined_time is none and is_time(cell))
  Split { date, time: if size == 2 { row_cells[1] } else { joined_time }, rest: row_cells[size..] }
}

fn split_date_and_time(cell: Str) -> (Str, Str?) {
  if not cell.has(':') { return (cell, none) }
  (date, time) = cell.cut(if cell.has(' ') { ' ' } else { 'T' })
  (date, time?.trim())
}

// The words that may be a line's stamp, however garbled its separators and quotes are.
pub fn first_words(line: Str) -> List<Text> {
  var words = List<Text>(), rest = trimmed(line)
  while words.size < 2 {
    (word, after) = rest.cut_in(punctuation.stamp_breaks)
    if not word.is_empty() { words.push(word) }
    rest = after else break
  }

  words
}

// If `is_depth_unclear`, there's no telling which figure is the depth, and `cells` has only the
// stamp.
pub data Cut { cells: List<Text>, is_depth_unclear: Bool = false }

// Whichever separator follows the date is the line's, since a later comma may be a decimal mark, or
// part of a remark.
pub fn cut(whole_line: Str) -> Cut {
  line = trimmed(whole_line)
  at = line.find_in(separators) else return cut_at_spaces(line)
  if line[at] != '\t' and goes_past_stamp(line[..at]) { return cut_at_spaces(line) }
  var found = separated_cells_of(line, Ascii(line[at]))
  if found.size > 2 {
    first_remark = stamp_size(found, cell => is_time(cell)) + 1
    for i in first_remark..found.size { found[i] = unpunctuated(found[i]) }
  }

  Cut { cells: found }
}

// Whether some words are more than a stamp, which may be quoted, or end in a word such as PM.
// Anything with a colon passes for a time, so that a mistyped one isn't cut off as the depth.
fn goes_past_stamp(start: Str) -> Bool {
  if start.starts_with("\"") { return false }
  words = start.words_n(4)
  size = stamp_size(words, word => word.has(':'))
  match words[size..] {
    [] => false
    [word] if size == 2 => cells.read_depth(word) is not none
    else => true
  }
}

fn separated_cells_of(line: Str, separator: Ascii) -> List<Text> {
  var found = List<Text>(), rest = line
  loop {
    (cell, after) = quoted_cell(rest, separator) else rest.cut(separator)
    found.push(cell.trim().replace("\"\"", "\""))
    rest = after else return found
  }
}

// What's between the quotation marks of the first cell, and what follows its separator. Marks that
// don't enclose a whole cell are only part of its text.
fn quoted_cell(text: Str, separator: Ascii) -> (Str, Str?)? {
  inside = try text.trim_start_chars(punctuation.padding).strip_prefix("\"")
  var end = try inside.find('"')
  while inside.get(end + 1) == '"' { end += 2 + try inside[end + 2..].find('"') }

  (stray, after) = inside[end + 1..].cut(separator)
  if stray.is_blank() { (inside[..end], after) } else { none }
}

fn cut_at_spaces(line: Str) -> Cut {
  words = line.words().list().map(word => Text(word))
  at = stamp_size(words, word => is_time(word))
  if at == words.size { return Cut { cells: words } }
  said = words[at + 1..]
  (depth, some(joined)) = words[at].cut_in(separators)
    else return Cut { cells: words[..at + 1] + remarks_in(said) }

  // A comma straight after a figure may be a decimal mark, as in 12,5mm, or end a time, as in
  // 0830,NA. A plain second depth, as in 12,5, is kept, so that the line is refused for having two.
  after = remarks_in(([Text(joined)] + said).filter(word => not word.is_empty()))
  next = after.first() else ""
  runs_on = cells.read_depth(next) is not none or joined.bytes.first()?.is_digit() == true
  if runs_on and not remarks.is_depth(next) {
    return Cut { cells: words[..at].list(), is_depth_unclear: true }
  }

  Cut { cells: words[..at] + [Text(depth)] + after }
}

// Where spaces separate the cells, the words after a depth are one remark. But an M or a number is
// a cell of its own, and then the other words don't matter.
fn remarks_in(words: [Text]) -> List<Text> {
  flags = words
    .flat_map(word => word.split_in(separators).map(part => Text(part)))
    .filter(word => remarks.key_of(word) == "m" or remarks.is_number(word))
  if flags.is_empty() and not words.is_empty() { [unpunctuated(words.join(" "))] } else { flags }
}

// Punctuation around a remark that's known doesn't change what it says. But alone, a quotation mark
// may mean ditto.
fn unpunctuated(remark: Str) -> Text {
  bare = remark.trim_chars(punctuation.around_remarks)
  if bare == remark or bare.is_empty() { return remark }
  if remarks.is_harmless(bare) or remarks.says_no_reading(bare) { bare } else { remark }
}
