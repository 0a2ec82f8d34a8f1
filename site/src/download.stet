// A list as a CSV file. Its first four columns are those that the import reads.
import browser
import csv
import ../../share/allocation { Allocation }
import ../../share/stage { Stage }
import ../../src/lists { Sheet }
import ./pasted_rows { remainder_label }

pub fn save(sheet: Sheet) {
  name = "{sheet.terms.title().replace("/", "-")} {stage_word(sheet.stage)}.csv"

  // Without the byte-order mark, Excel garbles Icelandic letters.
  Files.download(File(["\u{feff}{rows_of(sheet.figures)}"], name))
}

// The remainder has a row of its own, so that the last column adds up to the allowed catch.
fn rows_of(figures: Allocation) -> Text {
  var writer = csv.Writer.for_people(',', [:general, :words, :words])
  writer.write_row(["Number", "Vessel", "Owner", "Share", "Quota (kg)"])
  for quota in figures.quotas().sorted_by(it => it.vessel.number) {
    vessel = quota.vessel
    writer.write_row([
      "{vessel.number}",
      vessel.name,
      vessel.owner.name,
      "{vessel.share}",
      "{quota.kg}",
    ])
  }

  if figures.unassigned > 0 {
    writer.write_row(["", remainder_label, "", "", "{figures.unassigned}"])
  }

  writer.take_text()
}

table stage_word(stage: Stage) -> Str {
  :draft          => "draft"
  :provisional(_) => "provisional"
  :final          => "final"
  :withdrawn(_)   => "withdrawn"
}
