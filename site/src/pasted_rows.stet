// Reads vessels from rows that were pasted from a spreadsheet or a CSV file, and writes such rows.
import csv
import unicode
import ../../share/fleet { Entry, Name, Points, Share, VesselNumber }
import ../../share/spelling

// Each problem is a sentence about one row.
pub data Pasted { entries: List<Entry> = [], problems: List<Text> = [] }

// The columns are the number, the name, the owner and the share. A first row of headings is
// skipped, and if it names more columns than those, they're ignored. Each line is read by itself,
// so that nothing on one can swallow the next.
pub fn read(text: Str) -> Pasted {
  lines = text.replace("\r", "\n").lines().filter(line => not line.is_empty())
  separator = separator_in(lines)
  (first_vessel, width) = match width_of_headings(lines, separator) {
    some(named) => (1, named)
    none => (0, columns_read)
  }

  var pasted = Pasted {}, numbers = Set<Int>()
  for i in first_vessel..lines.size {
    row = i + 1
    found = read_line(lines[i], separator, width) catch problem {
      pasted.problems.push(problem.sentence(row))
      continue
    }

    entry = found else continue
    if numbers.add(entry.number) {
      pasted.entries.push(entry)
    } else {
      pasted.problems.push("Row {row}: number {entry.number} is on an earlier row too.")
    }
  }

  pasted
}

const columns_read = 4

// Other headings can't be told from a bad row, and might have the columns in another order.
const headings: List<List<Text>> = [
  ["Number", "Vessel", "Owner", "Share"],
  ["Nr.", "Skip", "Útgerð", "Hlutdeild"],
]

// Returns none unless the first line is headings. If it can't be read, it's refused as a row.
fn width_of_headings(lines: [Str], separator: csv.Separator) -> Int? {
  cells = read_cells(try lines.first(), separator, columns_read) catch _ { return none }
  keys = cells[..min(cells.size, columns_read)].map(cell => unicode.name_key(cell))
  are_headings = headings.any(names => names.map(name => unicode.name_key(name)) == keys)
  if are_headings { cells.size } else { none }
}

fn headings_advice() -> Text {
  "Headings have to start with {headings.map(names => "“{names.join(", ")}”").join(" or ")}."
}

// What a download has in place of a vessel's name, on the row for the remainder.
pub const remainder_label = "Unassignable"

fn is_remainder(cells: [Text]) -> Bool {
  [number, name, ..] = cells else return false
  owner_and_share = cells[2..min(cells.size, columns_read)]
  number.is_empty() and name == remainder_label and owner_and_share.all(cell => cell.is_empty())
}

// This goes by the first line that has several cells, and not by a title above it. An Icelandic
// spreadsheet writes decimals with a comma, so that's the last guess.
fn separator_in(lines: [Str]) -> csv.Separator {
  for line in lines {
    if line.trim().has('\t') { return '\t' }
    if line.has(';') { return ';' }
    if line.has(',') { return ',' }
  }

  '\t'
}

data BadRow { reason: Text }

// A first row that's refused may have been meant as headings.
fn BadRow.sentence(self, row: Int) -> Text {
  advice = if row == 1 { " {headings_advice()}" } else { "" }
  "Row {row}: {@reason}{advice}"
}

const ditto_advice = "If that's a ditto mark, write out what it stands for."

// Returns none for a row of empty cells, or for a download's remainder.
fn read_line(line: Str, separator: csv.Separator, width: Int) -> Entry? {
  cells = read_cells(line, separator, width)
  if is_remainder(cells) or cells.all(cell => cell.is_empty()) { return none }
  read_row(cells, width)
}

fn read_cells(line: Str, separator: csv.Separator, width: Int) -> List<Text> {
  rows = csv.rows(line, separator) catch error {
    if error.kind is not :unclosed_quote { fail BadRow { reason: "{error.kind.message()}." } }
    fail BadRow {
      reason: "a quotation mark opens a cell that runs over the line's end. {ditto_advice}",
    }
  }

  // Two ditto marks on a line read as the quotes of one cell, which moves the later cells left.
  cells = rows.first() else return []
  if cells.size < width
      and cells.any(cell => cell.bytes.first() == separator and cell.bytes.last() == separator) {
    fail BadRow { reason: "a quotation mark joins several cells into one. {ditto_advice}" }
  }

  cells.map(cell => Text(unicode.trim(csv.unescape_formula(cell))))
}

fn read_row(cells: [Text], width: Int) -> Entry {
  // Otherwise "12,5" between commas would be taken for a share of 12.
  if cells.size > width and cells[width..].any(cell => not cell.is_empty()) {
    fail BadRow { reason: "it has more than {width} cells. Is there a comma in one of them?" }
  }

  [number, name, owner, share, ..] = cells
    else fail BadRow { reason: "it needs a number, a name, an owner and a share." }
  if is_ditto(name) or is_ditto(owner) {
    fail BadRow { reason: "a name is only a quotation mark. {ditto_advice}" }
  }

  Entry {
    number: read_number(number)
      else fail BadRow { reason: "“{number}” isn't a number from 1 to 99999." },
    name: Name.of(name)
      else fail BadRow { reason: "the vessel needs a name of up to 100 characters." },
    owner: Name.of(owner)
      else fail BadRow { reason: "the owner needs a name of up to 100 characters." },
    share: read_share(share) else fail BadRow {
      reason: "“{share}” isn't a share from 0 to 1,000,000, with up to 7 decimals.",
    },
  }
}

// A word processor curls a quotation mark, and two apostrophes look like one.
const quotation_marks = "\"'“”„‘’‚«»\u{201f}\u{2033}\u{3003}\u{ff02}"

fn is_ditto(name: Str) -> Bool {
  seen = spelling.tidy(name)
  not seen.is_empty() and seen.chars.all(char => quotation_marks.chars.has(char))
}

fn read_number(cell: Str) -> VesselNumber? { VesselNumber.of(try cell.to_int()) }

fn read_share(cell: Str) -> Share? {
  digits = (cell.strip_suffix("%") else cell).trim().replace(",", ".")
  Share.of(try Points.read(digits))
}

pub fn write(entries: [Entry]) -> Text {
  var writer = csv.Writer.for_programs('\t', line_ending: :lf)
  for it in entries {
    writer.write_row(["{it.number}", it.name, it.owner, "{it.share}"])
  }

  writer.take_text()
}
