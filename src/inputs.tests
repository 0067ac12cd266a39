import random

fn cells_mistake(rows: Str) -> Text {
  _ = read_cells("cell,channel,locked\n{rows}", 6) catch e { return e.message }
  "no mistake"
}

fn survey_mistake(rows: Str) -> Text {
  _ = read_survey("spot,cell,dbm\n{rows}", [Cell { name: "a" }]) catch e { return e.message }
  "no mistake"
}

test "cells are read by column name, as a spreadsheet might write them" {
  text =
    "\u{feff}Locked, Cell ,notes,Channel\r\nYES,\"press, east\",x,6\r\nno,b,,1\r\n\r\n, c ,, \r\n"
  expect read_cells(text, 6) == [
    Cell { name: "press, east", channel: 6, is_locked: true },
    Cell { name: "b", channel: 1 },
    Cell { name: "c" },
  ]
}

test "a list without its locked column is refused" {
  expect read_cells(each("cell,channel\na,1\n", "cell,channel,lock\na,1,yes\n"), 6) fails Mistake {
    message: "there's no column named locked",
  }

  expect read_cells("", 6) fails Mistake { .. }
  expect read_cells("cell,channel,locked,Locked\na,1,no,yes\n", 6) fails Mistake { .. }
}

test "a mistake in the cells is reported with its line" {
  expect cells_mistake("a,1,\nb,2,\na,3,") == "line 4: a is listed twice"
  expect cells_mistake("a,,yes") == "line 2: a is locked, but has no channel"
  expect cells_mistake("a,1,true") == "line 2: locked has to be yes, no or blank"
  expect cells_mistake("a,1").starts_with("line 2: ")
  expect cells_mistake("{each("", "\u{a0}", "a\u{1b}", "\"a\nb\"")},1,")
    == "line 2: a cell needs a name that can be printed"
  expect cells_mistake("a,{each("0", "7", "1.5", "x", "99999999999999999999")},")
    == "line 2: the channel has to be from 1 to 6, or blank for a new cell"
}

test "readings are numbered by spot and by cell" {
  text = "spot,cell,dbm\ndock,b,-61.5\ngate,a,-70\ndock,a,-90\n"
  expect read_survey(text, [Cell { name: "a" }, Cell { name: "b" }]) == [
    Reading { spot: 0, cell: 1, dbm: -61.5 },
    Reading { spot: 1, cell: 0, dbm: -70.0 },
    Reading { spot: 0, cell: 0, dbm: -90.0 },
  ]
}

test "two columns that aren't used may have the same name" {
  expect read_survey("spot,height,unit,cell,dbm,unit\ndock,2,m,a,-61,dBm", [Cell { name: "a" }])
    == [Reading { spot: 0, cell: 0, dbm: -61.0 }]
}

type Few = Int where 0 <= it <= 3

test "other columns change nothing, wherever they are, but a used one can't be repeated" (
  extras: List<(Few, Few)>,
) {
  var columns: List<(Text, Text)> = [("cell", "a"), ("channel", "2"), ("locked", "yes")]
  for (at, name) in extras {
    columns.insert(at, (["", "notes", " Notes", "dbm"][name], "no"))
  }

  (header, row) = (columns.map(each => each.0).join(","), columns.map(each => each.1).join(","))
  expect read_cells("{header}\n{row}", 6) == [Cell { name: "a", channel: 2, is_locked: true }]
  expect read_cells("{header},{each("cell", "Channel", "locked ")}\n{row},", 6) fails Mistake { .. }
  expect read_cells("{header}\n{row},", 6) fails Mistake { .. }
  expect read_cells("{header},notes\n{row}", 6) fails Mistake { .. }
}

test "a mistake in the survey is reported" {
  expect survey_mistake("") == "there's no reading of a"
  expect survey_mistake("dock,b,-60") == "line 2: b isn't in the list of cells"
  expect survey_mistake("{each("", "\u{a0}")},a,-60") == "line 2: a spot needs a name"
  expect survey_mistake("dock,a,{each("", "weak", "nan", "-inf", "-1e999")}")
    == "line 2: dbm has to be a number, such as -67.5"
}

// A piece of a name, and ways to write it that a reader would take for the same.
type Piece = letter | other_letter | accent | umlaut | digit | two_words

fn Piece.spellings(self) -> [Str; 3] {
  match self {
    :letter => ["x", "X", "x\u{200b}"]
    :other_letter => ["y", "Y", "\u{ad}y"]
    :accent => ["\u{e9}", "e\u{301}", "\u{c9}"]
    :umlaut => ["\u{fc}", "u\u{308}", "U\u{308}"]
    :digit => ["1", "\u{ff11}", "1\u{2060}"]
    :two_words => ["p q", "p\u{a0}q", "p  q"]
  }
}

type Way = Int where 0 <= it <= 2

fn spell(pieces: [(Piece, Way)], ending: Way) -> Text {
  middle = pieces.map(((piece, way)) => "{piece.spellings()[way]}").join("")
  "bay{middle}{["", "\u{a0}", "\u{3000}"][ending]}"
}

test "one name that's written in two ways is never taken for two spots or two cells" (
  pieces: List<(Piece, Way, Way)>,
  endings: (Way, Way),
) {
  one = spell(pieces.map(((piece, way, _)) => (piece, way)), endings.0)
  other = spell(pieces.map(((piece, _, way)) => (piece, way)), endings.1)
  expect survey_mistake("{one},a,-50\n{other},a,-50")
    == if one == other {
      "no mistake"
    } else {
      "line 3: this spot's name is written differently on line 2"
    }

  expect cells_mistake("{one},1,yes\n{other},1,") != "no mistake"
}

test "names that a reader can tell apart are different spots" (
  one: List<(Piece, Way)>,
  other: List<(Piece, Way)>,
) {
  if one.map(each => each.0) == other.map(each => each.0) { return }
  text = "spot,cell,dbm\n{spell(one, 0)},a,-50\n{spell(other, 0)},a,-50"
  expect read_survey(text, [Cell { name: "a" }]).map(reading => reading.spot) == [0, 1]
}

// Each row is one letter or digit, in all the ways that it's written here. The digits come last.
const symbols: List<List<Text>> = [
  ["i", "I", "İ", "ı", "I\u{307}", "i\u{307}", "\u{ff29}"],
  ["í", "Í", "ı\u{301}", "İ\u{301}"],
  ["ị", "Ị", "İ\u{323}", "ı\u{323}"],
  ["z", "Z"],
  ["ż", "Ż", "z\u{307}", "Z\u{1a}\u{307}"],
  ["1", "\u{ff11}"],
  ["\u{661}"],
]

const first_digit = 5
const unseen = ["", "", "\u{0}", "\u{1a}", "\u{7f}", "\u{9d}", "\u{200b}", "\u{fff9}"]
const spaces = [" ", "  ", "\t", "\n", "\u{85}", "\u{a0}", "\u{3000}", " \u{1} "]

// Returns a name, and all that counts in it: its symbols, with none for a space between digits.
fn random_name(edit rng: random.Rng) -> (Text, List<Int?>) {
  var name = "", meaning = List<Int?>()
  for _ in 0..rng.between(1, 3) {
    symbol = rng.below(symbols.size)
    name.add(unseen[rng.below(unseen.size)])
    if rng.below(2) == 0 {
      name.add(spaces[rng.below(spaces.size)])
      follows_digit = meaning.last() is some(some(last)) and last >= first_digit
      if follows_digit and symbol >= first_digit { meaning.push(none) }
    }

    name.add(symbols[symbol][rng.below(symbols[symbol].size)])
    name.add(unseen[rng.below(unseen.size)])
    meaning.push(symbol)
  }

  ("{name}\u{a0}", meaning)
}

test "two spots are refused just when they have the same letters and the same numbers" {
  var rng = random.new(27), refused = 0
  for _ in 0..30_000 {
    (one, other) = (random_name(edit rng), random_name(edit rng))
    is_respelled = one.1 == other.1 and one.0.trim() != other.0.trim()
    expect survey_mistake("\"{one.0}\",a,-50\n\"{other.0}\",a,-50")
      == if is_respelled {
        "line {3 + one.0.count("\n")}: this spot's name is written differently on line 2"
      } else {
        "no mistake"
      }

    if is_respelled { refused += 1 }
  }

  expect refused > 300
}

test "no character's case or encoding makes another name, and nor does one that can't be seen" {
  set_time_limit(60s)
  for code in 0..0x2_0000 {
    c = Char.of(u32(code)) else continue
    name = "a{c}b"
    for way in [unicode.upper(name), unicode.lower(name), unicode.nfkd(name), "a {c} b"] {
      expect likeness(way) == likeness(name)
    }

    if c.is_space() or unicode.category(c) is :control | :format {
      expect likeness(name) == likeness("ab")
    }
  }
}

const levels = ["-120", "-80.01", "-80", "-55", "-0.01", "-0", "0", "75"]

type Level = Int where 0 <= it < 8

test "a survey is refused just if a level is 0 or more, or a cell is always below -80" (
  rows: List<(Few, Few, Level)>,
) {
  cells = List.filled_by(4, cell => Cell { name: "c{cell}" })
  for sample in [rows, rows.filter(row => row.2 < 5)] {
    text = "spot,cell,dbm\n"
      + sample.map(((spot, cell, level)) => "{spot},c{cell},{levels[level]}\n").join("")
    unheard = [0, 1, 2, 3].first_where(cell => not sample.any(row => row.1 == cell and row.2 >= 2))
    if sample.find_where(row => row.2 >= 5) is some(at) {
      expect read_survey(text, cells) fails Mistake { message }
        and message.starts_with("line {at + 2}: ")
    } else if unheard is some(cell) {
      expect read_survey(text, cells) fails Mistake { message } and message.contains(" c{cell}")
    } else {
      expect read_survey(text, cells).size == sample.size
    }
  }
}

fn ends_of(list: Str) -> List<(Int, Int)> {
  read_spans(list, 10).map(span => (Int(span.first), Int(span.last)))
}

const huge = "99999999999999999999"

test "a list of bars has channels and ranges, between commas or spaces" {
  expect ends_of(each("3,7-9", "3 7-9", " 3, 7-9,", "03\t7-009")) == [(3, 3), (7, 9)]
  expect ends_of("9-10 4-4 1-9") == [(9, 10), (4, 4), (1, 9)]
  expect ends_of(each("", " ")).is_empty()
}

test "numbers above the band bar nothing, however large they are" {
  expect ends_of("11 12-40 {huge} {huge}-1{huge} 8-{huge} 10-11") == [(8, 10), (10, 10)]
}

test "a number below 1 is refused" {
  zero = each("0", "00", "0-3", "3-0")
  expect ends_of("1,{zero}") fails Mistake { message } and message == "{zero} has a number below 1"
}

test "a backward range is refused, even above the band" {
  range = each("4-3", "10-9", "12-011", "40-30", "{huge}-5", "1{huge}-{huge}")
  expect ends_of(range) fails Mistake { message } and message == "the range {range} runs backward"
}

test "any other item is refused" {
  item = each("-3", "3-", "-", "+3", "3--4", "1-2-3", "1.5", "x", "3;4", "1_0", "3\u{2013}4")
  expect ends_of("1 {item}") fails Mistake { message }
    and message == "{item} isn't a channel or a range, such as 3 or 7-9"
}

fn cell_bars(text: Str) -> List<List<Int>> {
  var by_cell: List<List<Span>> = [[Span { first: 9, last: 9 }], [], []]
  read_cell_bars(text, ["a", "b", "c"].map(name => Cell { name }), 10, edit by_cell)
  by_cell.map(spans => spans.map(span => Int(span.first)))
}

test "a cell's rows of bars add up, and it may have none" {
  expect cell_bars("\u{feff}Barred,notes, Cell\r\n\"1,3\",x, a\r\n,,b\r\n2,,a\r\n")
    == [[9, 1, 3, 2], [], []]
}

test "a mistake in a file of bars is reported with its line" {
  expect cell_bars("cell,barred\na,1\nd,") fails Mistake {
    message: "line 3: d isn't in the list of cells",
  }

  expect cell_bars("cell,barred\na,0") fails Mistake { message: "line 2: 0 has a number below 1" }
  expect cell_bars("cell,barred\na,1,2") fails Mistake { message }
    and message.starts_with("line 2: ")
  expect cell_bars("cell,bars\na,1") fails Mistake { message: "there's no column named barred" }
}
