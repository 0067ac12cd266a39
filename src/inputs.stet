// Reads the list of cells, the survey and the bars. The files are all CSV with a header row.
import csv
import unicode
import ./bars { Span }
import ./legacy { Reading }
import ./site { Cell, Channel }
import ./survey { weakest_dbm }

pub data Mistake { message: Text }

fn mistake(line: Int, message: Str) -> Mistake { Mistake { message: "line {line}: {message}" } }

// Passes each row's line number, and its trimmed values in the named columns. The columns are
// required, so that a misspelled "locked" can't unlock every radio.
fn each_row<n>(text: Str, columns: [Str; n], handle: fn(Int, [Str; n]) fails Mistake) {
  {
    // A named reader would refuse two other columns that share a name.
    var reader = csv.reader(text, ',')
    names: List<Text> = if reader.next() {
      reader.row.map(name => name.trim().lower_ascii())
    } else {
      []
    }

    at = columns.map(column => {
      if names.count(name => name == column) > 1 {
        fail Mistake { message: "there's more than one column named {column}" }
      }

      names.find_where(name => name == column)
        else fail Mistake { message: "there's no column named {column}" }
    })

    while reader.next() {
      row = reader.row
      if row.size != names.size {
        fail csv.ParseError { line: reader.line, kind: :wrong_cell_count }
      }

      var values: [Str; n] = [""; n]
      for index in 0..n { values[index] = row[at[index]].trim() }
      handle(reader.line, values)
    }
  } catch csv.ParseError(e) {
    fail mistake(e.line, e.kind.message().text())
  }
}

// What's left of a name without its case, its spacing and the characters that can't be seen. Names
// that share this are likely to be meant as one.
fn likeness(name: Str) -> Text {
  var visible = ""
  for c in unicode.nfkc(name).chars {
    if c.is_space() or not is_invisible(c) { visible.push_char(c) }
  }

  with_plain_i(unicode.name_key(without_spacing(visible)))
}

fn is_invisible(c: Char) -> Bool {
  unicode.is_default_ignorable(c) or unicode.category(c) is :control | :format
}

// One space is kept between two digits, since "1 11" and "11 1" are different places.
fn without_spacing(name: Str) -> Text {
  var joined = "", ends_in_digit = false
  for word in unicode.words(name) {
    chars = word.char_list()
    if ends_in_digit and unicode.is_digit(chars[0]) { joined.push(' ') }
    joined.add(word)
    ends_in_digit = unicode.is_digit(chars[chars.size - 1])
  }

  joined
}

const dot_above = '\u{307}'

// Turkish pairs İ with i and I with ı, and other languages pair I with i, so all four count as one.
// In lower case, İ is an i with an extra dot, which may come after other accents.
fn with_plain_i(lower_case: Str) -> Text {
  var plain = "", is_on_i = false
  for c in unicode.nfd(lower_case).chars {
    if unicode.category(c) is not :nonspacing_mark { is_on_i = c is 'i' | 'ı' }
    if is_on_i and c == dot_above { continue }
    plain.push_char(if c == 'ı' { 'i' } else { c })
  }

  plain
}

pub fn read_cells(text: Str, channel_count: Channel) -> List<Cell> {
  var cells = List<Cell>(), names = Set<Text>()
  each_row(text, ["cell", "channel", "locked"], (line, [name, channel_text, locked]) => {
    key = likeness(name)
    if key.is_empty() or name.char_list().any(c => c.is_unsafe_to_print()) {
      fail mistake(line, "a cell needs a name that can be printed")
    }

    if not names.add(key) { fail mistake(line, "{name} is listed twice") }

    channel = read_channel(line, channel_text, channel_count)
    is_locked = match locked.lower_ascii() {
      "yes" => true
      "no" | "" => false
      else => fail mistake(line, "locked has to be yes, no or blank")
    }

    if is_locked and channel is none { fail mistake(line, "{name} is locked, but has no channel") }
    cells.push(Cell { name, channel, is_locked })
  })

  cells
}

fn read_channel(line: Int, text: Str, channel_count: Channel) -> Channel? {
  if text.is_empty() { return none }
  if in_band(text, channel_count) is some(channel) { return channel }
  fail mistake(line, "the channel has to be from 1 to {channel_count}, or blank for a new cell")
}

// Numbers the survey's spots as they turn up.
type Spots {
  numbers: Map<Text, Size> = Map(),
  first_lines: Map<Text, Int> = Map(),  // By each name's likeness.
}

// A spot that was split in two would hide interference, and two that were merged would invent some.
// So a name that's only like an earlier one is refused.
fn Spots.number_of(edit self, name: Str, line: Int) -> Size {
  if @numbers.get(name) is some(number) { return number }

  key = likeness(name)
  if key.is_empty() { fail mistake(line, "a spot needs a name") }
  if @first_lines.get(key) is some(first) {
    fail mistake(line, "this spot's name is written differently on line {first}")
  }

  number = @numbers.size
  @numbers[name] = number
  @first_lines[key] = line
  number
}

fn positions_of(cells: [Cell]) -> Map<Str, Size> {
  var positions = Map<Str, Size>()
  for position, cell in cells { positions[cell.name] = position }
  positions
}

pub fn read_survey(text: Str, cells: [Cell]) -> List<Reading> {
  claim if succeeds { survey.is_believable(result, cells.size) }

  positions = positions_of(cells)
  var readings = List<Reading>(), spots = Spots {}
  var is_heard = List.filled(cells.size, false)
  each_row(text, ["spot", "cell", "dbm"], (line, [spot_name, name, level]) => {
    invariant is_heard.size == cells.size and every reading in readings { reading.dbm < 0.0 }
    invariant every cell in 0..cells.size {
      if is_heard[cell] {
        any reading in readings { reading.cell == cell and reading.dbm >= -80.0 }
      }
    }

    spot = spots.number_of(spot_name, line)
    cell = positions.get(name) else fail mistake(line, "{name} isn't in the list of cells")
    dbm = read_level(level) else fail mistake(line, "dbm has to be a number, such as -67.5")
    if dbm >= 0.0 { fail mistake(line, "dbm has to be below 0, such as -67.5") }
    readings.push(Reading { spot, cell, dbm })
    if dbm >= weakest_dbm { is_heard[cell] = true }
  })

  // A cell that wasn't really heard would seem to interfere with nothing, and be given any channel.
  if is_heard.find(false) is some(cell) {
    is_surveyed = readings.any(reading => reading.cell == cell)
    level = if is_surveyed { " at {weakest_dbm} dBm or more" } else { "" }
    fail Mistake { message: "there's no reading of {cells[cell].name}{level}" }
  }

  readings
}

fn read_level(text: Str) -> F64? {
  dbm = try text.to_float()
  if dbm.is_finite() { dbm } else { none }
}

// Adds the file's bars to each cell's list in `by_cell`.
pub fn read_cell_bars(
  text: Str,
  cells: [Cell],
  channel_count: Channel,
  edit by_cell: [List<Span>],
) {
  positions = positions_of(cells)
  each_row(text, ["cell", "barred"], (line, [name, list]) => {
    cell = positions.get(name) else fail mistake(line, "{name} isn't in the list of cells")
    spans = read_spans(list, channel_count) catch e { fail mistake(line, e.message) }
    by_cell[cell].append(spans)
  })
}

const separators = ascii_set(", \t\r\n")

// Reads a list such as "3,7-9", and leaves out what's above the band.
pub fn read_spans(list: Str, channel_count: Channel) -> List<Span> {
  var spans = List<Span>()
  for item in list.split_in(separators) {
    if item.is_empty() { continue }
    (before, after) = item.cut('-')
    (some(low), some(high)) = (significant_digits(before), significant_digits(after else before))
      else fail Mistake { message: "{item} isn't a channel or a range, such as 3 or 7-9" }
    if low.is_empty() or high.is_empty() { fail Mistake { message: "{item} has a number below 1" } }

    // The numbers are compared as text, since they may be too large for an Int.
    if (low.size, low) > (high.size, high) {
      fail Mistake { message: "the range {item} runs backward" }
    }

    first = in_band(low, channel_count) else continue
    spans.push(Span { first, last: in_band(high, channel_count) else channel_count })
  }

  spans
}

// A number without its leading zeros, or none if the text isn't digits alone.
fn significant_digits(text: Str) -> Str? {
  if text.is_empty() or not text.bytes.all(byte => byte.is_digit()) { return none }
  text[text.skip(0, "0")..]
}

fn in_band(number: Str, channel_count: Channel) -> Channel? {
  if number.to_int() is some(channel) and 1 <= channel <= channel_count { channel } else { none }
}
