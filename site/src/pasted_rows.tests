const bara = Entry { number: 7, name: "Bára", owner: "Alda hf.", share: 12.5 }

test "rows are read however a spreadsheet separates them" {
  text = each(
    "7\tBára\tAlda hf.\t12,5\r\n",
    "Nr.;Skip;Útgerð;Hlutdeild\n7;Bára;Alda hf.;12,5 %\n;;;\n",
    "Number,Vessel,Owner,Share,Quota (kg)\n7, Bára ,Alda hf.,12.5,900",
  )
  expect read(text) == Pasted { entries: [bara] }
}

test "each row that can't be read is named, and none is guessed at" {
  pasted =
    read("7,Bára,Alda hf.,12,5\n8,Ægir,Alda hf.\n0,a,b,1\n9,,b,1\n9,a,b,-1\n9,a,b,1\n9,a,b,2")
  expect pasted.problems == [
    "Row 1: it has more than 4 cells. Is there a comma in one of them? {headings_advice()}",
    "Row 2: it needs a number, a name, an owner and a share.",
    "Row 3: “0” isn't a number from 1 to 99999.",
    "Row 4: the vessel needs a name of up to 100 characters.",
    "Row 5: “-1” isn't a share from 0 to 1,000,000, with up to 7 decimals.",
    "Row 7: number 9 is on an earlier row too.",
  ]
  expect read("7,a,b,0.00000001").entries.is_empty()
}

test "a first row with a mistake in its number isn't taken for headings" {
  expect read("7x,Bára,Alda hf.,12.5").problems.size == 1
}

test "a title is refused, and doesn't make the rows under it look wrong too" {
  title = each("Cod", "\t\t\t\tCod")
  expect read("{title}\n7\tBára\tAlda hf.\t12,5") is Pasted { entries: [_], problems: [_] }
}

test "a download's remainder is skipped, with or without its headings and its last columns" {
  row = each(",Unassignable,,,20000", ", Unassignable ,,", ",Unassignable")
  expect read("7,Bára,Alda hf.,12.5\n{row}") == Pasted { entries: [bara] }
}

test "any other row with no number is refused" {
  row = each(
    ",Unassignable,Eyri ehf.,5",
    ",Unassignable,Eyri ehf.,",
    ",Unassignable,,5",
    ",Elding,,",
  )
  expect read("7,Bára,Alda hf.,12.5\n{row}").problems
    == ["Row 2: “” isn't a number from 1 to 99999."]
}

test "a vessel can be called Unassignable" {
  expect read("7,Unassignable,Eyri ehf.,5").entries
    == [Entry { number: 7, name: "Unassignable", owner: "Eyri ehf.", share: 5 }]
  expect read("7,Unassignable,,").problems.size == 1
}

test "a ditto mark is refused with advice, however it's read" {
  pasted = read("""
    Number,Vessel,Owner,Share,Quota (kg)
    1,Björg,",25,900
    2,",",25,900
    3,Björg,\u{ad}”,25,900
    4,",",",",25,900
    """)
  expect pasted.problems == [
    "Row 2: a quotation mark opens a cell that runs over the line's end. {ditto_advice}",
    "Row 3: a quotation mark joins several cells into one. {ditto_advice}",
    "Row 4: a name is only a quotation mark. {ditto_advice}",
  ]
  expect pasted.entries == [Entry { number: 4, name: ",", owner: ",", share: 25 }]
}

test "an empty line isn't a row" {
  expect read("\u{feff}7,Bára,Alda hf.,12.5\r\r\n\n8,Ægir,Alda hf.,5\"\n").problems
    == ["Row 2: {csv.ErrorKind.bare_quote.message()}."]
}

// README.md warns of both.
test "a comma in a share is a decimal mark, unless it separates the cells" {
  expect read("7;Bára;Alda hf.;1,250").entries == [Entry { ..bara, share: 1.25 }]
  expect read("Number,Vessel,Owner,Share,Quota (kg)\n7,Bára,Alda hf.,12,5").entries
    == [Entry { ..bara, share: 12 }]
}

test "rows that were written are read back" (number: VesselNumber, share: Share) {
  entry = Entry { number, name: "Bára; \"ÍS\"", owner: "Jón, synir", share }
  expect read(write([entry])) == Pasted { entries: [entry] }
}

test "no text makes it panic" (text: Text) { _ = read(text) }

// ## Sheets as people write them

type Mark = bare | saved_by_spreadsheet | curly | low | apostrophes
type Writing = plain | quoted | ditto(Mark) | over_two_lines

// A line is mostly as it should be, so that a flaw isn't always hidden behind an earlier one.
data Oddity { line: u8, column: u8, writing: Writing }

table Between | text: Str {
  tabs        | "\t"
  commas      | ","
  semicolons  | ";"
}

table Ending | text: Str {
  unix       | "\n"
  windows    | "\r\n"
  old_mac    | "\r"
}

type LineCount = Int where 1 <= it <= 4
type FurtherColumns = Int where 0 <= it <= 2

data DrawnSheet {
  between: Between,
  ending: Ending,
  line_count: LineCount,
  further_columns: FurtherColumns?,  // none if it has no headings
  oddities: List<Oddity>,
}

fn vessel_on(line: Int) -> Entry {
  Entry { ..bara, number: 1001 + line, share: Points(30 - line) }
}

fn DrawnSheet.width(self) -> Int { 4 + (@further_columns else 0) }

fn DrawnSheet.writing(self, line: Int, column: Int) -> Writing {
  found =
    @oddities.first_where(it => it.line % @line_count == line and it.column % @width() == column)
  found?.writing else :plain
}

fn DrawnSheet.text(self) -> Text {
  headings = ["Number", "Vessel", "Owner", "Share", "Quota", "Tonnes"][..@width()]
  lines = List.filled_by(@line_count, line => {
    it = vessel_on(line)
    cells: List<Text> = ["{it.number}", it.name, it.owner, "{it.share}", "21000", "21"]
    List
      .filled_by(@width(), column => @written(cells[column], @writing(line, column)))
      .join(@between.text)
  })

  top: List<Text> = if @further_columns is none { [] } else { [headings.join(@between.text)] }
  (top + lines).join(@ending.text)
}

fn DrawnSheet.written(self, cell: Str, writing: Writing) -> Text {
  match writing {
    :plain => cell
    :quoted => "\"{cell}\""
    :over_two_lines => "\"{cell}{@ending.text}{cell}\""
    :ditto(:bare) => `"`
    :ditto(:saved_by_spreadsheet) => `""""`
    :ditto(:curly) => "”"
    :ditto(:low) => "„"
    :ditto(:apostrophes) => "''"
  }
}

// A ditto mark in a further column leaves nothing to be guessed, since those are ignored.
fn DrawnSheet.has_to_be_refused(self, line: Int) -> Bool {
  writings = List.filled_by(@width(), column => @writing(line, column))
  writings.has(:over_two_lines) or writings[..4].any(it => it is :ditto(_))
}

fn DrawnSheet.check(self) {
  (pasted, lines) = (read(@text()), List.filled_by(@line_count, line => line))
  if pasted.problems.is_empty() { expect pasted.entries == lines.map(line => vessel_on(line)) }
  if @oddities.all(it => it.writing is :plain | :quoted) { expect pasted.problems.is_empty() }
  if lines.first_where(line => @has_to_be_refused(line)) is some(line) {
    row = line + if @further_columns is none { 1 } else { 2 }
    expect pasted.problems.any(it => it.starts_with("Row {row}:"))
  }
}

test "a sheet gives just the vessels on its lines, or is refused where it's unclear" (
  sheet: DrawnSheet,
) {
  sheet.check()
}

test "that holds wherever two ditto marks are, which could be read as one cell's quotes" {
  places = [each(0..12), each(0..12)]
  DrawnSheet {
    between: each(Between.all),
    ending: :unix,
    line_count: 2,
    further_columns: 2,
    oddities: places.map(it => Oddity {
      line: u8(it / 6),
      column: u8(it % 6),
      writing: :ditto(:bare),
    }),
  }.check()
}

// ## The first row

const english: List<Text> = ["Number", "Vessel", "Owner", "Share"]
const icelandic: List<Text> = ["Nr.", "Skip", "Útgerð", "Hlutdeild"]

const words: List<Text> =
  english + icelandic + ["", "8", "2.5", "Ásdís", "pending", "Unassignable", "Quota (kg)", "Nr"]

type Capitals = as_given | upper | lower

// A row starts as one that might be at the top of a sheet, and each slip replaces a cell.
type Start = english | icelandic | vessel | empty
data Slip { column: u8, word: u8 }

fn drawn_row(start: Start, slips: [Slip]) -> List<Text> {
  var cells: List<Text> = match start {
    :english => english + [""]
    :icelandic => icelandic + [""]
    :vessel => ["8", "Ásdís", "Alda hf.", "2.5", ""]
    :empty => ["", "", "", "", ""]
  }

  for slip in slips { cells[slip.column % 5] = words[slip.word % words.size] }
  cells
}

test "only the accepted headings are skipped, and any other row fares the same first as second" (
  start: Start,
  slips: List<Slip>,
  capitals: Capitals,
  is_padded: Bool,
  between: Between,
) {
  cells = drawn_row(start, slips)
  row = cells
    .map(cell => {
      cased = match capitals {
        :as_given => cell
        :upper => unicode.upper(cell)
        :lower => unicode.lower(cell)
      }

      if is_padded { " {cased}\u{a0}" } else { cased }
    })
    .join(between.text)

  good = ["7", "Bára", "Alda hf.", "12.5"].join(between.text)
  (as_first, as_second) = (read("{row}\n{good}"), read("{good}\n{row}"))
  if cells[..4] == english or cells[..4] == icelandic {
    expect as_first == Pasted { entries: [bara] } and as_second.problems.size == 1
  } else {
    expect as_first.entries == as_second.entries.reversed()
    expect as_first.problems == as_second.problems.map(it => {
      "{it.replace("Row 2:", "Row 1:")} Headings have to start with “Number, Vessel, Owner, Share” or “Nr., Skip, Útgerð, Hlutdeild”."
    })
  }
}
