// Who gains and who loses between two allocations.
import fields
import locale
import extra/data_table { DataTable, column }
import ./change { Change }
import ./comparison { Comparison, Move }
import ./wording { kg }

// `labels` names the figures before and after. The owners in `marked` stand out.
pub view Impact(comparison: Comparison, labels: (Text, Text), marked: List<Text> = []) {
  var is_by_vessel = false
  live unsorted = if @is_by_vessel { vessel_rows(comparison) } else { owner_rows(comparison) }

  // On a long list, the first page should have those who are affected most, either way.
  live rows = @unsorted.sorted_by(row => -row.change.abs())
  live widest = @rows.map(row => row.change.abs()).max() else 0
  live columns = [
    column("name", if @is_by_vessel { "Vessel" } else { "Owner" }, also_shows: ["note"]),
    column("before", "{labels.0} (kg)", searchable: false),
    column("after", "{labels.1} (kg)", searchable: false),
    column("change", "Change (kg)", searchable: false),
    column("bar", "Loses or gains", cell_class: "wide-only", has_data: false),
  ]
  live table = data_table.table(@rows, row => row.id, @columns)

  <p class="impact-summary">{summary(comparison)}</p>
  <DataTable table={@table} label="Changes">
    view buttons() {
      <div class="segmented" role="group" aria-label="Rows">
        <button aria-pressed={not @is_by_vessel} on.click={@is_by_vessel = false}>
          "By owner"
        </button>
        <button aria-pressed={@is_by_vessel} on.click={@is_by_vessel = true}>"By vessel"</button>
      </div>
    }
    view cell(row, field) {
      match field {
        "name" => {
          <span class.marked={marked.has(row.owner_id)}>{row.name}</span>
          if not row.note.is_empty() { " " <span class="muted after-name">{row.note}</span> }
        }
        "before" => "{locale.number(row.before)}"
        "after" => "{locale.number(row.after)}"
        "change" => <strong><Change kg={row.change}/></strong>
        else => <ChangeBar kg={row.change} widest={@widest}/>
      }
    }
  </DataTable>
}

// The row's figures say all that this does, so screen readers skip it.
view ChangeBar(kg: Int, widest: Int) {
  <div class="change-bar" aria-hidden="true">
    <span
      class={if kg < 0 { "loss" } else { "gain" }}
      style.width="{change.percent_of(kg.abs(), widest)}%"
    ></span>
  </div>
}

pub fn summary(moves: Comparison) -> Text {
  changes = moves.owners.map(owner => owner.kg.change())
  (gains, losses) = (changes.filter(it => it > 0), changes.filter(it => it < 0))
  var sentences = List<Text>()
  if not gains.is_empty() {
    sentences.push("{gains.size.with_noun("owner gains", "owners gain")} {kg(gains.sum())}.")
  }

  if not losses.is_empty() {
    sentences.push("{losses.size.with_noun("owner loses", "owners lose")} {kg(-losses.sum())}.")
  }

  if moves.unassigned.change() != 0 {
    sentences.push(
      "The unassignable remainder goes from {kg(moves.unassigned.before)} to {kg(moves.unassigned.after)}."
    )
  }

  if sentences.is_empty() { "No owner's total changes." } else { sentences.join(" ") }
}

data MoveRow {
  id: Text,
  owner_id: Text,
  name: Text,
  note: Text,
  before: Int,
  after: Int,
  change: Int,
}

MoveRow is fields.Fields

fn move_row(id: Str, owner_id: Str, name: Str, note: Str, move: Move) -> MoveRow {
  MoveRow {
    id,
    owner_id,
    name,
    note,
    before: move.before,
    after: move.after,
    change: move.change(),
  }
}

fn owner_rows(moves: Comparison) -> List<MoveRow> {
  moves.owners.map(
    it => move_row(
      it.owner.id,
      it.owner.id,
      it.owner.name,
      cap_note(it.was_capped, it.is_capped),
      it.kg,
    )
  )
}

fn vessel_rows(moves: Comparison) -> List<MoveRow> {
  moves.owners.flat_map(its => {
    its.vessels.map(
      it => move_row("{it.vessel.number}", its.owner.id, it.vessel.name, its.owner.name, it.kg)
    )
  })
}

table cap_note(was_capped: Bool, is_capped: Bool) -> Str {
  true  | true  => "stays at the cap"
  false | true  => "reaches the cap"
  true  | false => "leaves the cap"
  false | false => ""
}
