// Each vessel on a list, with its share and its quota.
import fields
import icons { Icon }
import locale
import extra/data_table { DataTable, column }
import ../../share/allocation { Quota }
import ../../share/fleet { Points }
import ../../src/lists { Sheet }
import ./download
import ./import_dialog { ImportDialog }
import ./vessel_forms { NewVesselDialog, VesselDialog }
import ./wording

data VesselRow { number: Int, name: Text, owner: Text, share: Points, kg: Int }
VesselRow is fields.Fields

fn row_of(quota: Quota) -> VesselRow {
  vessel = quota.vessel
  VesselRow {
    number: vessel.number,
    name: vessel.name,
    owner: vessel.owner.name,
    share: vessel.share,
    kg: quota.kg,
  }
}

pub view VesselTable(sheet: Sheet) {
  var is_adding = false
  var is_importing = false
  var editing_number: Int? = none
  live may_edit = sheet.may_manage and sheet.stage is :draft
  live rows = sheet.figures.quotas().map(row_of)
  live places = wording.places_for(@rows.map(row => row.share))
  live columns = [
    column("name", "Vessel", also_shows: ["number"]),
    column("number", "Number"),
    column("owner", "Owner"),
    column("share", "Share", searchable: false),
    column("kg", "Quota (kg)", searchable: false),
    data_table.actions_column("Edit"),
  ].filter(it => @may_edit or not it.is_actions)
  live table = data_table.table(@rows, row => "{row.number}", @columns, default_sort: "number")

  <DataTable table={@table} label="Vessels" empty="No vessels have been entered yet.">
    view buttons() {
      if not @rows.is_empty() {
        <button on.click={download.save(sheet)}><Icon name={icons.download}/>"Download"</button>
      }
      if @may_edit {
        <button on.click={@is_importing = true}>
          <Icon name={icons.clipboard_paste}/>"Import"
        </button>
        <button on.click={@is_adding = true}><Icon name={icons.plus}/>"Add vessels"</button>
      }
    }
    view cell(row, field) {
      match field {
        "number" => "{row.number}"
        "share" => "{wording.share(row.share, places: @places)}"
        "kg" => <strong>{locale.number(row.kg)}</strong>
        "actions" => {
          <button
            class="ghost icon small"
            aria-label="Edit {row.name}"
            on.click={@editing_number = row.number}
          >
            <Icon name={icons.pencil}/>
          </button>
        }
        else => "{@table.cell_text(row, field)}"
      }
    }
  </DataTable>
  if @is_importing {
    <ImportDialog list_id={sheet.id} on.close={@is_importing = false}/>
  }
  if @is_adding {
    <NewVesselDialog list_id={sheet.id} on.close={@is_adding = false}/>
  }
  if @editing_number is some(number)
      and sheet.figures.vessels().first_where(it => it.number == number) is some(vessel) {
    <VesselDialog list_id={sheet.id} vessel={vessel} on.close={@editing_number = none}/>
  }
}
