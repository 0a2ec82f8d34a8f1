// The office's view of all a list's objections, with a preview of any set of them.
import fields
import extra/data_table { column }
import ../../share/fleet { Correction, Points }
import ../../src/lists { Sheet }
import ../../src/objections { Objection }
import ./comparison
import ./impact { Impact }
import ./objection_card { Status, StatusBadge, status_of }
import ./wording

data DocketRow {
  number: Int,
  vessel: Text,
  owner: Text,
  recorded: Points,
  asked: Points,
  status: Status,
}

DocketRow is fields.Fields

pub fn correction(objection: Objection) -> Correction {
  Correction { number: objection.vessel.number, share: objection.plea.share }
}

pub view Docket(sheet: Sheet, objections: List<Objection>) {
  live may_preview = sheet.stage is :provisional(_)
  live rows = objections.map(it => DocketRow {
    number: it.vessel.number,
    vessel: it.vessel.name,
    owner: it.vessel.owner.name,
    recorded: it.vessel.share,
    asked: it.plea.share,
    status: status_of(it),
  })

  live places = wording.places_for(@rows.map(row => row.recorded) + @rows.map(row => row.asked))
  live columns = [
    column("vessel", "Vessel"),
    column("owner", "Owner"),
    column("recorded", "Recorded share"),
    column("asked", "Share asked for"),
    column("status", "Status"),
    data_table.actions_column("Open", width: 96),
  ]
  live table = data_table.table(
    @rows,
    row => "{row.number}",
    @columns,
    default_sort: "status",
    selectable: @may_preview,
  )
  live tried =
    objections.filter(it => status_of(it) != :upheld and @table.selected.has("{it.vessel.number}"))

  <data_table.Table table={@table} label="Objections" empty="No objection has been lodged.">
    view cell(row, field) {
      match field {
        "recorded" => "{wording.share(row.recorded, places: @places)}"
        "asked" => "{wording.share(row.asked, places: @places)}"
        "status" => <StatusBadge status={row.status}/>
        "actions" => {
          <a
            class="button small"
            href="/lists/{sheet.id}/objections/{row.number}"
            aria-label="Review {row.vessel}"
          >
            "Review"
          </a>
        }
        else => "{@table.cell_text(row, field)}"
      }
    }
  </data_table.Table>
  if @table.page_count > 1 { <data_table.Footer table={@table}/> }
  if @may_preview and not objections.is_empty() {
    <Preview
      sheet={sheet}
      upheld={objections.filter(it => status_of(it) == :upheld)}
      tried={@tried}
    />
  }
}

view Preview(sheet: Sheet, upheld: List<Objection>, tried: List<Objection>) {
  live counted = upheld + tried
  live figures = sheet.figures.upholding(sheet.terms, @counted.map(correction))

  <section class="stack preview">
    <hgroup>
      <h2>"Preview of the final list"</h2>
      <p>
        "This counts {upheld.size.with_noun("upheld objection", "upheld objections")}"
        if tried.is_empty() {
          ". Tick others above to try them too."
        } else {
          ", and {tried.size} that you've ticked. Ticking decides nothing."
        }
      </p>
    </hgroup>
    if not @counted.is_empty() {
      <Impact
        comparison={comparison.compare(sheet.figures, @figures)}
        labels={("Provisional", "Would be")}
        marked={@counted.map(it => it.vessel.owner.id)}
      />
    }
  </section>
}
