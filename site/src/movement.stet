// How a final list differs from the provisional one, and why. All of this comes from what's
// published, so it shows nothing of any objection but the share that it corrected or transferred.
import fields
import extra/data_table { column }
import ../../share/allocation { Allocation }
import ../../share/fleet { Correction, Points }
import ../../src/lists { Sheet }
import ./change { Change }
import ./comparison
import ./impact { Impact }
import ./wording

data CorrectionRow {
  number: Int,
  vessel: Text,
  owner: Text,
  recorded: Points,
  corrected: Points,
  effect: Int = 0,
}

CorrectionRow is fields.Fields

// A share was corrected if its transfers don't account for how it changed.
fn correction_rows(sheet: Sheet, provisional: Allocation) -> List<CorrectionRow> {
  moves = comparison.compare(provisional, sheet.figures).owners.flat_map(owner => owner.vessels)
  rows = moves.map(move => CorrectionRow {
    number: move.vessel.number,
    vessel: move.vessel.name,
    owner: move.vessel.owner.name,
    recorded: move.vessel.share,
    corrected: move.new_share - fleet.net_transfer(move.vessel.number, sheet.transfers),
  })

  rows.filter(row => row.corrected != row.recorded)
}

data TransferRow { id: Text, seller: Text, buyer: Text, amount: Points, effect: Int = 0 }
TransferRow is fields.Fields

fn transfer_rows(sheet: Sheet) -> List<TransferRow> {
  if sheet.transfers.is_empty() { return [] }
  labels = Map.of(sheet.figures.vessels(), it => (it.number, wording.vessel_and_owner(it)))
  sheet.transfers.map(it => TransferRow {
    id: "{it.buyer}/{it.seller}",
    seller: labels.get(it.seller) else panic("a seller is on its list"),
    buyer: labels.get(it.buyer) else panic("a buyer is on its list"),
    amount: it.amount,
  })
}

// What changed for everyone.
pub view AllChanges(sheet: Sheet, provisional: Allocation) {
  live moves = comparison.compare(provisional, sheet.figures)
  live corrections = correction_rows(sheet, provisional)
  live transfers = transfer_rows(sheet)

  if not @corrections.is_empty() {
    <h2>"Corrected shares"</h2>
    <CorrectionTable rows={@corrections}/>
  }
  if not @transfers.is_empty() {
    <h2>"Transfers"</h2>
    <TransferTable rows={@transfers}/>
  }
  if @corrections.is_empty() and @transfers.is_empty() {
    <p class="empty">
      "No share was corrected, so the final list is the same as the provisional one."
    </p>
  } else {
    <section class="stack preview">
      <h2>"What that did to everyone"</h2>
      <Impact comparison={@moves} labels={("Provisional", "Final")} marked={sheet.own_owner_ids}/>
    </section>
  }
}

// Each objection is measured by itself against the provisional list. Measuring them one after
// another would make the answer depend on their order.
pub view WhyItMoved(sheet: Sheet, provisional: Allocation, owner_id: Text) {
  live own = comparison.compare(provisional, sheet.figures).owner(owner_id).kg
  live corrections = correction_rows(sheet, provisional).map(row => {
    alone =
      provisional.upholding(sheet.terms, [Correction { number: row.number, share: row.corrected }])
    CorrectionRow { ..row, effect: total_of(alone, owner_id) - @own.before }
  })

  live unmeasured = transfer_rows(sheet)
  live transfers = List.filled_by(sheet.transfers.size, i => {
    alone = provisional.upholding(sheet.terms, [], transfers: [sheet.transfers[i]])
    TransferRow { ..@unmeasured[i], effect: total_of(alone, owner_id) - @own.before }
  })

  live has_rows = not (@corrections.is_empty() and @transfers.is_empty())
  live together =
    @own.change() - @corrections.sum(row => row.effect) - @transfers.sum(row => row.effect)

  <section class="stack preview">
    <hgroup>
      <h2>"Why your total {if @own.change() == 0 { "stayed the same" } else { "moved" }}"</h2>
      <p>
        if @has_rows {
          if @transfers.is_empty() {
            "These shares were corrected. "
          } else {
            "These objections were upheld. "
          }
          "Each row has what that one alone would have done to your total."
        } else {
          "No share was corrected."
        }
      </p>
    </hgroup>
    if not @corrections.is_empty() {
      <CorrectionTable rows={@corrections} has_effects={true}/>
    }
    if not @transfers.is_empty() { <TransferTable rows={@transfers} has_effects={true}/> }
    if @has_rows {
      <dl class="facts reckoning">
        if @together != 0 {
          <div>
            <dt>"From their acting together, with the cap and rounding"</dt>
            <dd><Change kg={@together} unit=" kg"/></dd>
          </div>
        }
        <div>
          <dt>"In all"</dt><dd><strong><Change kg={@own.change()} unit=" kg"/></strong></dd>
        </div>
      </dl>
    }
  </section>
}

fn total_of(figures: Allocation, owner_id: Str) -> Int {
  figures.holdings.filter(it => it.owner.id == owner_id).sum(it => it.kg())
}

view CorrectionTable(rows: List<CorrectionRow>, has_effects: Bool = false) {
  live places = wording.places_for(rows.flat_map(row => [row.recorded, row.corrected]))
  live columns = [
    column("vessel", "Vessel"),
    column("owner", "Owner"),
    column("recorded", "Recorded share"),
    column("corrected", "Corrected share"),
    column("effect", "Effect on you (kg)", hidden: not has_effects),
  ]
  live table = data_table.table(rows, row => "{row.number}", @columns)

  <data_table.Table table={@table} label="Corrected shares">
    view cell(row, field) {
      match field {
        "recorded" => "{wording.share(row.recorded, places: @places)}"
        "corrected" => "{wording.share(row.corrected, places: @places)}"
        "effect" => <Change kg={row.effect}/>
        else => "{@table.cell_text(row, field)}"
      }
    }
  </data_table.Table>
  if @table.page_count > 1 { <data_table.Footer table={@table}/> }
}

view TransferTable(rows: List<TransferRow>, has_effects: Bool = false) {
  live places = wording.places_for(rows.map(row => row.amount))
  live columns = [
    column("seller", "From", cell_class: "wrap"),
    column("buyer", "To", cell_class: "wrap"),
    column("amount", "Share transferred"),
    column("effect", "Effect on you (kg)", hidden: not has_effects),
  ]
  live table = data_table.table(rows, row => row.id, @columns)

  <data_table.Table table={@table} label="Transfers">
    view cell(row, field) {
      match field {
        "amount" => "{wording.share(row.amount, places: @places)}"
        "effect" => <Change kg={row.effect}/>
        else => "{@table.cell_text(row, field)}"
      }
    }
  </data_table.Table>
  if @table.page_count > 1 { <data_table.Footer table={@table}/> }
}
