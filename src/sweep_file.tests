import random

const five_rows = "frequency,modulus\n1,10\n10,100\n100,1e3\n1000,1e4\n1e4,2e4\n"
const with_loss = "frequency,storage,loss\n1,10,1\n10,100,2\n100,1e3,3\n1000,1e4,4\n1e4,2e4,100\n"

fn refusal(text: Str) -> Text {
  _ = parse(25, text) catch e { return e.public_message() }
  "accepted"
}

test "a file's points are kept as logarithms" {
  parsed = parse(25, five_rows)
  expect parsed.temperature == 25
  expect parsed.points.map(point => "{point.log_frequency.to_int(:down)}").join(" ") == "0 1 2 3 4"
  expect parsed.points[4] == Point { log_frequency: 4, log_modulus: 4.301029996 }
}

test "an instrument's export reads the same as a plain file" {
  separator = each(",", ";", "\t")
  rows = [
    "\u{feff}Point| Modulus |FREQUENCY",
    "1|2.0E+04| 10000",
    "2|10000|1000",
    "3|1000|100.0",
    "",
    "4|100|10",
    "5|10|1",
    "||",
  ]

  expect parse(25, rows.join("\r\n").replace("|", separator)) == parse(25, five_rows)
}

test "a column that isn't used may be in another encoding" {
  latin_1: [u8] = [0xb0, 'C', ',']
  file = concat([latin_1, five_rows.trim().replace("\n", "\n25,")])
  expect parse(25, file) == parse(25, five_rows)
}

test "a blank row is skipped, however many cells it has" {
  blank = each(" ", "\t", ",", ",,,")
  expect refusal(each("{blank}\n{five_rows}", "{five_rows}{blank}\n")) == "accepted"
}

test "columns that aren't used may share a name" {
  text = five_rows.replace("\n", ",20,25\n").replace("modulus,20,25", "modulus,t,T")
  expect refusal(text) == "accepted"
}

test "commas in a column that isn't used aren't taken for the separator" {
  text = five_rows.replace(",", "\t").replace("\n", "\t25,1\n")
  expect refusal(text.replace("modulus\t25,1", "modulus\tplate, upper, set, °C")) == "accepted"
}

test "a header that two separators could split is read with the one that suits its rows" {
  text = five_rows.replace(",", "\tx\t").replace("frequency\tx", "frequency\t{each(",", ";")}")
  expect parse(25, text) == parse(25, five_rows)
}

const with_quotes =
  "frequency,modulus,G\",note\n" + List.filled_by(5, i => "{i + 1},{i + 1}0,3,1\" plate\n").join("")

test "a number can't have a quote, and a quoted cell has to end at its closing quote" {
  expect refusal(with_quotes.replace("1,10,", "1,10\","))
    == "line 2: frequency and modulus have to be positive numbers"
  expect refusal(with_quotes.replace("50,3,1\" plate", "50,3,\"plate"))
    == "line 6: a quote isn't closed"
  expect refusal(with_quotes.replace("50,3,1\" plate", "50,3,\"1\" plate"))
    .starts_with("line 6: there's text after a cell's closing quote")
}

table Separator | mark: Str {
  comma         | ","
  semicolon     | ";"
  tab           | "\t"
  bar           | "|"
}

const other_cells: List<Text> = ["", " ", "t", "T", "25,1", "a;b;c", "set, upper, °C", "a|b\tc"]
const fragments: List<Text> = ["\"", "\"", " ", "\t", "G", "°", ",", ";", "|", "\n", "\r\n"]

// Any text, as it's written in a file. It needs quotes around it only if it begins with one, or has
// the separator or a line break, but it may have them anyway.
fn other_cell(separator: Separator, may_span: Bool, edit rng: random.Rng) -> Text {
  var cell = if rng.below(2) == 0 {
    copy other_cells[rng.below(other_cells.size)]
  } else {
    List.filled_by(rng.below(5), _ => copy fragments[rng.below(fragments.size)]).join("")
  }

  if not may_span { cell = cell.lines().join("") }
  needs_quotes = cell.starts_with("\"") or cell.contains(separator.mark) or cell.contains("\n")
  if needs_quotes or rng.below(4) == 0 { "\"" + cell.replace("\"", "\"\"") + "\"" } else { cell }
}

type Few = Int where 0 <= it <= 4

// Half of the time it returns nothing, and otherwise a line of up to five blank cells.
fn maybe_blank_row(separator: Separator, edit rng: random.Rng) -> Text {
  if rng.below(2) == 0 { return "" }
  List.filled_by(rng.below(6), _ => " ".repeat(rng.below(2))).join(separator.mark) + "\n"
}

fn spans_lines(line: Int) -> Text {
  "line {line}: a quoted cell can't span lines, and a ditto mark begins one"
}

test "no other columns or blank rows change what's read, unless a row spans lines" (
  separator: Separator,
  other_columns: Few,
  has_loss: Bool,
  may_rows_span: Bool,
  seed: u32,
) {
  (plain, used_columns) = if has_loss { (with_loss, 3) } else { (five_rows, 2) }
  var rng = random.new(seed)
  var order = List.filled_by(used_columns + other_columns, i => i)
  var text = "", first_spanning: Int? = none
  rng.shuffle(edit order)
  for i, line in plain.lines() {
    var cells: List<Text> = line.split(',').map(cell => copy cell)
    for _ in 0..other_columns {
      cells.push(other_cell(separator, i == 0 or may_rows_span, edit rng))
    }

    text += maybe_blank_row(separator, edit rng)
    if i > 0 and first_spanning is none and cells.any(cell => cell.has('\n')) {
      first_spanning = text.count("\n") + 1
    }

    text += order.map(at => cells[at]).join(separator.mark) + "\n"
  }

  text += maybe_blank_row(separator, edit rng)
  expect match first_spanning {
    some(line) => refusal(text) == spans_lines(line)
    none => parse(25, text) == parse(25, plain)
  }
}

test "a cell that spans lines is named by its first, whatever is wrong after that" {
  rows = each(
    "6,60,\"\n7,70,1\" plate\n",
    "6,60,\"\n7,70,\"a,b\"\n",
    "6,60,\"a\nb\",\"c\n",
    "6,60,\"a\nb\",c\n",
    "6,60,\"\r7,70,\"\n",
    "6,soft,\"a\nb\"\n",
    "\"\n\"\n",
  )

  expect refusal(five_rows.replace("\n", ",dry\n") + "\n" + rows) == spans_lines(8)
}

test "a cell that spans lines is named though an earlier separator could split the header" {
  text = five_rows.replace(",", "\tx\t").replace("frequency\tx", "frequency\t,")
  expect refusal(text + "6\t\"\t60\n7\t\"\t70\n") == spans_lines(7)
}

test "a fault is named by the first separator that finds the columns" {
  expect refusal("frequency;modulus;a,b,c\n1;0;a,b,c\n")
    == "line 2: frequency and modulus have to be positive numbers"
  expect refusal("frequency;modulus;,frequency,storage,loss\n1;0;,1,1,0\n")
    == "line 2: frequency, storage and loss have to be positive numbers"
}

test "if no separator finds the columns, the one that the file seems to use names the fault" {
  expect refusal("frequency;frequency\n1;1\n") == "line 1: two columns have the same name"
}

// What a person might type as a note, with no thought for how CSV quotes a cell.
const typed_notes: List<Text> = [
  `"`,
  `""`,
  `"""`,
  ` "`,
  `"a`,
  `b"`,
  `"a"`,
  `"a""`,
  `"a"b`,
  `1" plate`,
  `",`,
  `;"`,
  "",
]

const line_ends: List<Text> = ["\n", "\r\n", "\n\n", "\r"]

type NoteColumn = Int where 0 <= it <= 2

test "each line below the header is one reading with its own numbers, or the file is refused" (
  separator: Separator,
  note_at: NoteColumn,
  has_loss: Bool,
  seed: u32,
) {
  var rng = random.new(seed)
  var lines: List<Text> = [if has_loss { "frequency,storage,loss" } else { "frequency,modulus" }]
  for i in 1..=12 {
    lines.push(if has_loss { "{i},{i}0,{i}1" } else { "{i},{i}0" })
  }

  plain = parse(25, lines.join("\n"))

  // Few files with a stray quote can be read at all, so each run tries many.
  for _ in 0..100 {
    var text = ""
    for i, line in lines {
      var cells: List<Text> = line.split(',').map(cell => copy cell)
      is_odd = i > 0 and rng.below(5) == 0
      cells.insert(note_at, if is_odd { typed_notes[rng.below(typed_notes.size)] } else { "dry" })
      text += cells.join(separator.mark)
      text += if is_odd { line_ends[rng.below(line_ends.size)] } else { "\n" }
    }

    found = parse(25, text) catch _ { continue }
    expect found == plain
  }
}

test "a quote is ordinary text even if only spaces come before it" {
  cell = each(` "`, ` "G"`, ` G"`, `G""`)
  expect parse(25, five_rows.replace("\n", ",{cell}\n")) == parse(25, five_rows)
}

test "a quoted cell is read as one cell, and only a heading may have a line break" {
  heading = each(`"a,frequency,modulus,b"`, `"a"";b"`, "\"a\n;b\"")
  lines = five_rows.replace(",", ";").lines()
  header = each("", "\u{feff}") + "{heading};{lines[0]};{heading}\n"
  rows = lines[1..].map(line => "{heading};{line};{heading}\n").join("")
  expect parse(25, header + rows.replace("a\n", "a")) == parse(25, five_rows)
  if heading.has('\n') { expect refusal(header + rows) == spans_lines(4) }
}

test "a column that's used can't be named twice" {
  text =
    five_rows.replace("\n", ",7\n").replace("modulus,7", "modulus,{each("Modulus", "frequency")}")
  expect refusal(text) == "line 1: two columns have the same name"
}

// A decimal comma would otherwise be read as the end of a cell.
test "a row that isn't blank has as many cells as the header" {
  expect refusal(five_rows + each("7", "7,5,30", "7,5,"))
    == "line 7: a row has a different number of cells than the header"
}

test "fewer than five points are refused" {
  count = each(0..5)
  text = five_rows.lines()[..=count].join("\n")
  expect refusal(text) == "a sweep needs at least 5 points, and this has {count}"
}

test "a frequency can't be counted twice" {
  expect refusal(five_rows + "1.0e1,7\n") == "two rows have the same frequency"
}

test "a value with no logarithm is refused by its line" {
  bad = each("0", "-1", "nan", "inf", "1e999", "1e-999", "", "soft")
  row = each("{bad},5", "5,{bad}")
  expect refusal(five_rows + row) == "line 7: frequency and modulus have to be positive numbers"
}

test "the smallest and largest floats are read" {
  expect refusal(five_rows + "5e-324,1.7e308\n1.7e308,5e-324") == "accepted"
}

test "a file needs its header and whole rows" {
  text = each(
    "",
    "1,10\n2,20\n3,30\n4,40\n5,50\n6,60\n",
    "frequency,stiffness\n",
    "frequency,storage\n",
    "frequency,loss\n",
    "storage,loss\n",
  )
  expect refusal(text)
    == "the first row has to name the columns frequency and modulus, or frequency, storage and loss"
  expect refusal(five_rows + "7\n").starts_with("line 7: ")
}

test "1.000 is one, even between semicolons" {
  expect parse(25, five_rows.replace("\n1,", "\n1.000,").replace(",", ";")) == parse(25, five_rows)
}

test "UTF-16, a title, a row of units and lone CRs are refused" {
  file: List<u8> = each(
    concat([[0xff, 0xfe], five_rows.bytes.flat_map(byte => [byte, 0])]),
    concat(["Frequency sweep\n", five_rows]),
    concat([five_rows.replace("modulus\n", "modulus\nHz,Pa\n")]),
    concat([five_rows.replace("\n", "\r")]),
  )

  expect parse(25, file) fails error.Error { status: 422, code: "bad_file", .. }
}

test "a sweep has at most 1,000 points" {
  rows = List.filled_by(1_001, i => "{i + 1},5\n")
  expect refusal("frequency,modulus\n" + rows[..1_000].join("")) == "accepted"
  expect refusal("frequency,modulus\n" + rows.join("")) == "a sweep may have at most 1000 points"
}

test "a file has at most 1,000 columns" {
  expect refusal(five_rows.replace("\n", ",".repeat(998) + "\n")) == "accepted"
  expect refusal(five_rows.replace("\n", ",".repeat(999) + "\n")).starts_with("line 1: ")
}

test "each loss stays with its own row" {
  lines = with_loss.lines()
  parsed = parse(25, "{lines[0]}\n" + lines[1..].reversed().join("\n"))
  expect parsed.has_loss() and parsed == parse(25, with_loss)
  expect parsed.points[4] == Point { log_frequency: 4, log_modulus: 4.301029996, log_loss: 2 }
}

test "both moduli have to be positive in every row" {
  bad = each("0", "-1", "nan", "inf", "1e999", "1e-999", "", "n/a")
  row = each("{bad},5,5", "5,{bad},5", "5,5,{bad}")
  expect refusal((with_loss + row).replace(",", each(",", ";")))
    == "line 7: frequency, storage and loss have to be positive numbers"
}

test "storage and loss are each named once" {
  name = each("frequency", "Storage", "loss")
  text = with_loss.replace("\n", ",7\n").replace("loss,7", "loss,{name}")
  expect refusal(text) == "line 1: two columns have the same name"
}

test "beside a modulus column, storage and loss are ignored like any other" {
  (names, cells) =
    each(("storage,loss", "7,n/a"), ("storage,loss", "7,8"), ("storage,loss,loss", "7,8,9"))
  text = five_rows.replace("\n", ",{cells}\n").replace("modulus,{cells}", "modulus,{names}")
  expect parse(25, text) == parse(25, five_rows)
}

test "storage and loss don't stand in for a modulus column that can't be read" {
  text = with_loss.replace("\n", ",n/a\n").replace("loss,n/a", "loss,modulus")
  expect refusal(text) == "line 2: frequency and modulus have to be positive numbers"
}

test "a modulus column is read even if an earlier separator would give two moduli" {
  others = with_loss.lines()
  var text = ""
  for i, line in five_rows.replace(",", ";").lines() { text.add("{line};,{others[i]}\n") }
  expect parse(25, text) == parse(25, five_rows)
}

test "a modulus that's only named inside another column's heading isn't a column" {
  text = with_loss.replace(",", "\t").replace("\n", "\tx\n")
  expect parse(25, text.replace("loss\tx", "loss\tx,frequency,modulus")) == parse(25, with_loss)
}

test "a row with two moduli is one point" {
  for (count, expected) in [
    (4, "a sweep needs at least 5 points, and this has 4"),
    (1_000, "accepted"),
    (1_001, "a sweep may have at most 1000 points"),
  ] {
    rows = List.filled_by(count, i => "{i + 1},5,6\n")
    expect refusal("frequency,storage,loss\n" + rows.join("")) == expected
  }
}
