// The office's view of all a list's objections, with a preview of any set of them.
import fields
import extra/data_table { column }
import ../../share/fleet { Points }
import ../../src/deciding
import ../../src/lists { Sheet }
import ../../src/transfers { Ends, TransferObjection }
import ./any_objection { AnyObjection, Clashes }
import ./comparison
import ./impact { Impact }
import ./card_parts { Status, StatusBadge }
import ./wording

// `at` is the objection's position in the list.
data DocketRow {
  id: Text,
  at: Int,
  vessel: Text,
  owner: Text,
  recorded: Points,
  asked: Points,
  status: Status,
}

DocketRow is fields.Fields

fn row_of(at: Int, objection: AnyObjection) -> DocketRow {
  vessel = objection.objector()
  DocketRow {
    id: objection.id(),
    at,
    vessel: vessel.name,
    owner: vessel.owner.name,
    recorded: vessel.share,
    asked: match objection {
      :correction(it) => it.plea.share
      :transfer(it) => vessel.share + it.amount
    },
    status: objection.status(),
  }
}

// Tells whether a transfer can be upheld yet. One between an owner's own vessels always can.
fn hearing(transfer: TransferObjection, ended_waits: List<Ends>?) -> Text? {
  end = try transfer.wait_ends
  match transfer.stance {
    some(:agreed) => "Seller agreed"
    some(:disputed) => "Seller disputed"
    none => {
      ends = Ends { buyer: transfer.buyer.number, seller: transfer.seller.number }
      verb = if (try ended_waits).has(ends) { "ended" } else { "ends" }
      "No answer, wait {verb} {wording.moment(end)}"
    }
  }
}

pub view Docket(sheet: Sheet, objections: List<AnyObjection>) {
  live may_preview = sheet.stage is :provisional(_)
  live ended_waits = Server.deciding.ended_waits(sheet.id)
  live rows = List.filled_by(objections.size, at => row_of(at, objections[at]))
  live places = wording.places_for(@rows.map(row => row.recorded) + @rows.map(row => row.asked))
  live columns = [
    column("vessel", "Vessel"),
    column("owner", "Owner"),
    column("recorded", "Recorded share"),
    column("asked", "Share asked for"),
    column("status", "Status"),
    data_table.actions_column("Open", width: 96),
  ]
  live table = data_table.table(
    @rows,
    row => row.id,
    @columns,
    default_sort: "status",
    selectable: @may_preview,
  )

  <data_table.Table table={@table} label="Objections" empty="No objection has been lodged.">
    view cell(row, field) {
      objection = objections.get(row.at) else return
      match field {
        "recorded" => "{wording.share(row.recorded, places: @places)}"
        "asked" => {
          if objection is :transfer(it) {
            "+{wording.share(it.amount)} from {wording.vessel(it.seller)}"
          } else {
            "{wording.share(row.asked, places: @places)}"
          }
        }
        "status" => {
          <StatusBadge status={row.status}/>
          if row.status == :waiting
              and objection is :transfer(it)
              and hearing(it, @ended_waits) is some(note) {
            " " <small class="muted hearing-note">{note}</small>
          }
        }
        "actions" => {
          <a
            class="button small"
            href={objection.review_link()}
            aria-label="Review {objection.name()}"
          >
            "Review"
          </a>
        }
        else => "{@table.cell_text(row, field)}"
      }
    }
  </data_table.Table>
  if @table.page_count > 1 { <data_table.Footer table={@table}/> }
  if @may_preview and not objections.is_empty() {
    <Preview sheet={sheet} objections={objections} ticked={@table.selected}/>
  }
}

view Preview(sheet: Sheet, objections: List<AnyObjection>, ticked: Set<Text>) {
  var is_ticked_only = false
  live all_upheld = objections.filter(it => it.status() == :upheld)
  live upheld = @all_upheld.filter(it => not @is_ticked_only or ticked.has(it.id()))
  live tried = objections.filter(it => it.status() != :upheld and ticked.has(it.id()))
  live counted = @upheld + @tried
  live outcome = any_objection.outcome(sheet, @counted)

  <section class="stack preview">
    <hgroup>
      <h2>"Preview of the final list"</h2>
      <p>
        "This counts {@upheld.size.with_noun("upheld objection", "upheld objections")}"
        if @tried.is_empty() {
          ". Tick others above to try them too."
        } else {
          ", and {@tried.size} that you've ticked. Ticking decides nothing."
        }
      </p>
    </hgroup>
    if not @all_upheld.is_empty() {
      <label>
        <input type="checkbox" checked={edit @is_ticked_only}/>
        "Leave out upheld objections that aren't ticked"
      </label>
    }
    match @outcome {
      _ if @counted.is_empty() => {}
      :clashes(clashes) => <Clashes clashes={clashes}>
        "These can't all stand on a final list."
      </Clashes>
      :figures(figures) => {
        <Impact
          comparison={comparison.compare(sheet.figures, figures)}
          labels={("Provisional", "Would be")}
          marked={@counted.flat_map(it => it.owner_ids())}
        />
      }
    }
  </section>
}
