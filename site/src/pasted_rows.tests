const bara = Entry { number: 7, name: "Bára", owner: "Alda hf.", share: 12.5 }

test "rows are read however a spreadsheet separates them" {
  text = each(
    "7\tBára\tAlda hf.\t12,5\r\n",
    "Nr.;Skip;Útgerð;Hlutdeild\n7;Bára;Alda hf.;12,5 %\n;;;\n",
    "Number,Vessel,Owner,Share,Quota (kg)\n7, Bára ,Alda hf.,12.5,900",
  )
  expect read(text) == Pasted { entries: [bara] }
}

test "each row that can't be read is named, and none is guessed at" {
  pasted =
    read("7,Bára,Alda hf.,12,5\n8,Ægir,Alda hf.\n0,a,b,1\n9,,b,1\n9,a,b,-1\n9,a,b,1\n9,a,b,2")
  expect pasted.problems == [
    "Row 1: it has more than 4 cells. Is there a comma in one of them?",
    "Row 2: it needs a number, a name, an owner and a share.",
    "Row 3: “0” isn't a number from 1 to 99999.",
    "Row 4: the vessel needs a name of up to 100 characters.",
    "Row 5: “-1” isn't a share from 0 to 1,000,000, with up to 7 decimals.",
    "Row 7: number 9 is on an earlier row too.",
  ]
  expect read("7,a,b,0.00000001").entries.is_empty()
}

test "a first row with a mistake in its number isn't taken for headings" {
  expect read("7x,Bára,Alda hf.,12.5").problems.size == 1
}

test "a download's remainder is skipped, with or without its headings and its last columns" {
  row = each(",Unassignable,,,20000", ", Unassignable ,,", ",Unassignable")
  expect read("7,Bára,Alda hf.,12.5\n{row}") == Pasted { entries: [bara] }
}

test "any other row with no number is refused" {
  row = each(
    ",Unassignable,Eyri ehf.,5",
    ",Unassignable,Eyri ehf.,",
    ",Unassignable,,5",
    ",Elding,,",
  )
  expect read("7,Bára,Alda hf.,12.5\n{row}").problems
    == ["Row 2: “” isn't a number from 1 to 99999."]
}

test "a vessel can be called Unassignable" {
  expect read("7,Unassignable,Eyri ehf.,5").entries
    == [Entry { number: 7, name: "Unassignable", owner: "Eyri ehf.", share: 5 }]
  expect read("7,Unassignable,,").problems.size == 1
}

// README.md warns of both.
test "a comma in a share is a decimal mark, unless it separates the cells" {
  expect read("7;Bára;Alda hf.;1,250").entries == [Entry { ..bara, share: 1.25 }]
  expect read("Number,Vessel,Owner,Share,Quota (kg)\n7,Bára,Alda hf.,12,5").entries
    == [Entry { ..bara, share: 12 }]
}

test "rows that were written are read back" (number: VesselNumber, share: Share) {
  entry = Entry { number, name: "Bára; \"ÍS\"", owner: "Jón, synir", share }
  expect read(write([entry])) == Pasted { entries: [entry] }
}

test "no text makes it panic" (text: Text) { _ = read(text) }
