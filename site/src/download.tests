import ../../share/fleet { Name, Owner, Share, Vessel }
import ../../share/spelling
import ../../share/terms { Terms }
import ./pasted_rows { Pasted }

// Names are drawn from the pieces that mean something to a spreadsheet or to the import.
const pieces: List<Text> = [
  "Unassignable", "Þór", "7", " ", ",", ";", "\"", "'", "=", "-", "+", "@", "%",
]

data Boat { name: List<u8>, owner: List<u8>, share: Share }

fn name_of(drawn: [u8]) -> Name {
  Name.of(spelling.tidy(drawn.map(i => pieces[i % pieces.size]).join(""))) else "Unassignable"
}

fn is_only_quotes(name: Str) -> Bool { name.bytes.all(byte => byte is '"' | '\'') }

test "the import reads back just the vessels of any download" (terms: Terms, boats: List<Boat>) {
  vessels = List.filled_by(boats.size, i => {
    owner = name_of(boats[i].owner)
    Vessel {
      number: i + 1,
      name: name_of(boats[i].name),
      owner: Owner { id: owner, name: owner },
      share: boats[i].share,
    }
  })

  figures = allocation.allocate(terms, vessels)
  Pasted { entries, problems } = pasted_rows.read(rows_of(figures))

  // A name that's only a quotation mark can't be told from a ditto mark, so its row is refused.
  named = vessels.filter(it => not is_only_quotes(it.name) and not is_only_quotes(it.owner.name))
  expect entries == named.map(it => it.entry()) and problems.size == vessels.size - named.size
}
