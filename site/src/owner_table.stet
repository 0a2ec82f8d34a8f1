// Each owner's total, and what the cap took from them or passed to them.
import fields
import locale
import extra/data_table { DataTable, column }
import ../../share/fleet { Points }
import ../../src/lists { Sheet }
import ./change { Change }
import ./comparison
import ./wording

// `by_shares` is what the owner would have if there were no cap.
data OwnerRow {
  id: Text,
  name: Text,
  vessel_count: Int,
  share: Points,
  by_shares: Int,
  from_cap: Int,
  kg: Int,
  is_capped: Bool,
}

OwnerRow is fields.Fields

fn rows_of(sheet: Sheet) -> List<OwnerRow> {
  comparison.cap_effect(sheet.terms, sheet.figures).owners.map(move => OwnerRow {
    id: move.owner.id,
    name: move.owner.name,
    vessel_count: move.vessels.size,
    share: move.vessels.sum(it => it.vessel.share),
    by_shares: move.kg.before,
    from_cap: move.kg.change(),
    kg: move.kg.after,
    is_capped: move.is_capped,
  })
}

pub view OwnerTable(sheet: Sheet) {
  live rows = rows_of(sheet)
  live places = wording.places_for(@rows.map(row => row.share))
  live longest = @rows.map(row => max(row.kg, row.by_shares)).max() else 0
  live columns = [
    column("name", "Owner"),
    column("vessel_count", "Vessels", searchable: false),
    column("share", "Share", searchable: false),
    column("by_shares", "By shares (kg)", searchable: false),
    column("from_cap", "Cap's effect (kg)", searchable: false),
    column("kg", "Quota (kg)", searchable: false),
    column("bar", "Against the cap", cell_class: "wide-only", has_data: false),
  ]
  live table = data_table.table(@rows, row => row.id, @columns, default_sort: "-kg")

  <DataTable
    table={@table}
    label="Owners"
    empty="Owners appear here once their vessels are entered."
  >
    view buttons() { <Legend/> }
    view cell(row, field) {
      match field {
        "name" => {
          {row.name}
          if sheet.own_owner_ids.has(row.id) {
            " " <span class="badge primary after-name">"You"</span>
          }
          if row.is_capped {
            " " <span class="badge warning after-name">"At the cap"</span>
          }
        }
        "share" => "{wording.share(row.share, places: @places)}"
        "by_shares" => "{locale.number(row.by_shares)}"
        "from_cap" => <Change kg={row.from_cap}/>
        "kg" => <strong>{locale.number(row.kg)}</strong>
        "bar" => <CapBar row={row} cap={sheet.terms.cap_kg()} longest={@longest}/>
        else => "{@table.cell_text(row, field)}"
      }
    }
  </DataTable>
}

// The row's figures say all that this does, so screen readers skip it.
view CapBar(row: OwnerRow, cap: Int, longest: Int) {
  fn width(kg: Int) -> F64 { change.percent_of(kg, longest) }

  <div class="cap-bar" aria-hidden="true">
    <span class="kept" style.width="{width(min(row.kg, row.by_shares))}%"></span>
    <span
      class={if row.from_cap > 0 { "received" } else { "excess" }}
      style.width="{width(row.from_cap.abs())}%"
    ></span>
    if cap <= longest { <span class="cap-line" style.left="{width(cap)}%"></span> }
  </div>
}

view Legend() {
  <ul class="legend wide-only" aria-hidden="true">
    <li><span class="kept"></span>"By shares"</li>
    <li><span class="received"></span>"Received"</li>
    <li><span class="excess"></span>"Over the cap"</li>
  </ul>
}
