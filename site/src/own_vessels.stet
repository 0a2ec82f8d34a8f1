// One owner's vessels: with a button to object on a provisional list, and how they moved on a
// final.
import fields
import locale
import extra/data_table { column }
import ../../share/allocation { Holding }
import ../../share/fleet { Points }
import ../../src/lists { Sheet }
import ./change { Change }
import ./comparison { OwnerMove }
import ./correction_forms { LodgeCorrectionDialog }
import ./wording

data OwnRow { number: Int, name: Text, share: Points, kg: Int }
OwnRow is fields.Fields

pub view OwnVessels(sheet: Sheet, holding: Holding, objected: List<Int>, is_open: Bool) {
  var objecting_to: Int? = none
  live rows = holding.quotas.map(it => OwnRow {
    number: it.vessel.number,
    name: it.vessel.name,
    share: it.vessel.share,
    kg: it.kg,
  })

  live places = wording.places_for(@rows.map(row => row.share))
  live columns = [
    column("name", "Vessel"),
    column("number", "Number"),
    column("share", "Share"),
    column("kg", "Quota (kg)"),
    data_table.actions_column("Objection", width: 128),
  ]
  live table = data_table.table(@rows, row => "{row.number}", @columns)

  <data_table.Table table={@table} label="Your vessels">
    view cell(row, field) {
      match field {
        "name" => "{row.name}"
        "number" => "{row.number}"
        "share" => "{wording.share(row.share, places: @places)}"
        "kg" => <strong>{locale.number(row.kg)}</strong>
        _ if objected.has(row.number) => <span class="muted">"Objected"</span>
        _ if is_open => {
          <button
            class="small"
            aria-label="Object about {row.name}"
            on.click={@objecting_to = row.number}
          >
            "Object"
          </button>
        }
        else => {}
      }
    }
  </data_table.Table>
  if @table.page_count > 1 { <data_table.Footer table={@table}/> }
  if holding.quotas.first_where(it => it.vessel.number == @objecting_to) is some(quota) {
    <LodgeCorrectionDialog sheet={sheet} vessel={quota.vessel} on.close={@objecting_to = none}/>
  }
}

data MovedRow {
  number: Int,
  name: Text,
  recorded: Points,
  share: Points,
  before: Int,
  after: Int,
  change: Int,
}

MovedRow is fields.Fields

pub view MovedVessels(move: OwnerMove) {
  live rows = move.vessels.map(it => MovedRow {
    number: it.vessel.number,
    name: it.vessel.name,
    recorded: it.vessel.share,
    share: it.new_share,
    before: it.kg.before,
    after: it.kg.after,
    change: it.kg.change(),
  })

  live places = wording.places_for(@rows.flat_map(row => [row.recorded, row.share]))
  live columns = [
    column("name", "Vessel"),
    column("share", "Share"),
    column("before", "Provisional (kg)"),
    column("after", "Final (kg)"),
    column("change", "Change (kg)"),
  ]
  live table = data_table.table(@rows, row => "{row.number}", @columns)

  <data_table.Table table={@table} label="Your vessels">
    view cell(row, field) {
      match field {
        "name" => "{row.name}"
        "share" => {
          if row.share != row.recorded {
            <span class="muted">"{wording.share(row.recorded, places: @places)} → "</span>
          }
          "{wording.share(row.share, places: @places)}"
        }
        "before" => "{locale.number(row.before)}"
        "after" => <strong>{locale.number(row.after)}</strong>
        else => <Change kg={row.change}/>
      }
    }
  </data_table.Table>
  if @table.page_count > 1 { <data_table.Footer table={@table}/> }
}
