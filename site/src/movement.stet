// How a final list differs from the provisional one, and why. All of this comes from the two sets
// of published figures, so it shows nothing of any objection but the share that it corrected.
import fields
import extra/data_table { column }
import ../../share/allocation { Allocation }
import ../../share/fleet { Correction, Points }
import ../../src/lists { Sheet }
import ./change { Change }
import ./comparison { VesselMove }
import ./impact { Impact }
import ./wording

data CorrectionRow {
  number: Int,
  vessel: Text,
  owner: Text,
  recorded: Points,
  corrected: Points,
  effect: Int = 0,
}

CorrectionRow is fields.Fields

fn row_of(move: VesselMove) -> CorrectionRow {
  vessel = move.vessel
  CorrectionRow {
    number: vessel.number,
    vessel: vessel.name,
    owner: vessel.owner.name,
    recorded: vessel.share,
    corrected: move.new_share,
  }
}

// What changed for everyone.
pub view AllChanges(sheet: Sheet, provisional: Allocation) {
  live moves = comparison.compare(provisional, sheet.figures)
  live rows = @moves.corrected_vessels().map(row_of)

  if @rows.is_empty() {
    <p class="empty">
      "No share was corrected, so the final list is the same as the provisional one."
    </p>
  } else {
    <h2>"Corrected shares"</h2>
    <CorrectionTable rows={@rows}/>
    <section class="stack preview">
      <h2>"What that did to everyone"</h2>
      <Impact comparison={@moves} labels={("Provisional", "Final")} marked={sheet.own_owner_ids}/>
    </section>
  }
}

// Each correction is measured by itself against the provisional list. Measuring them one after
// another would make the answer depend on their order.
pub view WhyItMoved(sheet: Sheet, provisional: Allocation, owner_id: Text) {
  live moves = comparison.compare(provisional, sheet.figures)
  live own = @moves.owner(owner_id).kg
  live rows = @moves.corrected_vessels().map(move => {
    alone = provisional.upholding(sheet.terms, [
      Correction { number: move.vessel.number, share: move.new_share },
    ])
    total = alone.holdings.filter(it => it.owner.id == owner_id).sum(it => it.kg())
    CorrectionRow { ..row_of(move), effect: total - @own.before }
  })

  live together = @own.change() - @rows.sum(row => row.effect)

  <section class="stack preview">
    <hgroup>
      <h2>"Why your total {if @own.change() == 0 { "stayed the same" } else { "moved" }}"</h2>
      <p>
        if @rows.is_empty() {
          "No share was corrected."
        } else {
          "These shares were corrected. Each row has what that one alone would have done to your total."
        }
      </p>
    </hgroup>
    if not @rows.is_empty() {
      <CorrectionTable rows={@rows} has_effects={true}/>
      <dl class="facts reckoning">
        if @together != 0 {
          <div>
            <dt>"From their acting together, with the cap and rounding"</dt>
            <dd><Change kg={@together} unit=" kg"/></dd>
          </div>
        }
        <div>
          <dt>"In all"</dt><dd><strong><Change kg={@own.change()} unit=" kg"/></strong></dd>
        </div>
      </dl>
    }
  </section>
}

view CorrectionTable(rows: List<CorrectionRow>, has_effects: Bool = false) {
  live places = wording.places_for(rows.flat_map(row => [row.recorded, row.corrected]))
  live columns = [
    column("vessel", "Vessel"),
    column("owner", "Owner"),
    column("recorded", "Recorded share"),
    column("corrected", "Corrected share"),
    column("effect", "Effect on you (kg)", hidden: not has_effects),
  ]
  live table = data_table.table(rows, row => "{row.number}", @columns)

  <data_table.Table table={@table} label="Corrected shares">
    view cell(row, field) {
      match field {
        "recorded" => "{wording.share(row.recorded, places: @places)}"
        "corrected" => "{wording.share(row.corrected, places: @places)}"
        "effect" => <Change kg={row.effect}/>
        else => "{@table.cell_text(row, field)}"
      }
    }
  </data_table.Table>
  if @table.page_count > 1 { <data_table.Footer table={@table}/> }
}
