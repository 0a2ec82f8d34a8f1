// What a list gives one owner, for those who act for them.
import calls
import fields
import locale
import extra/data_table { column }
import widgets/dialog
import ../../share/allocation { Holding }
import ../../share/fleet { Points }
import ../../src/lists { Sheet }
import ../../src/objections { Objection }
import ./objection_card { ObjectionCard }
import ./objection_forms { AmendDialog, LodgeDialog }
import ./wording { kg }

pub view OwnQuota(sheet: Sheet, holding: Holding, objections: List<Objection>, is_open: Bool) {
  live own = objections.filter(it => it.vessel.owner.id == holding.owner.id)

  <section class="stack own-quota" aria-label={holding.owner.name}>
    <header class="headline">
      <p>{holding.owner.name}</p>
      <strong>{kg(holding.kg())}</strong>
      <p>{standing(sheet, holding)}</p>
    </header>
    <OwnVessels
      sheet={sheet}
      holding={holding}
      objected={@own.map(it => it.vessel.number)}
      is_open={is_open}
    />
    if not @own.is_empty() { <h2>"Your objections"</h2> }
    for objection in @own key objection.vessel.number {
      <OwnObjection sheet={sheet} objection={objection} is_open={is_open}/>
    }
  </section>
}

fn standing(sheet: Sheet, holding: Holding) -> Text {
  room = sheet.terms.cap_kg() - holding.kg()
  if holding.is_capped {
    "Your shares would give you more, but the cap holds your total here."
  } else if room == 0 {
    "That's exactly the cap."
  } else {
    "That's {kg(room)} under the cap."
  }
}

data OwnRow { number: Int, name: Text, share: Points, kg: Int }
OwnRow is fields.Fields

view OwnVessels(sheet: Sheet, holding: Holding, objected: List<Int>, is_open: Bool) {
  var objecting_to: Int? = none
  live rows = holding.quotas.map(it => OwnRow {
    number: it.vessel.number,
    name: it.vessel.name,
    share: it.vessel.share,
    kg: it.kg,
  })

  live places = wording.places_for(@rows.map(row => row.share))
  live columns = [
    column("name", "Vessel"),
    column("number", "Number"),
    column("share", "Share"),
    column("kg", "Quota (kg)"),
    data_table.actions_column("Objection", width: 128),
  ]
  live table = data_table.table(@rows, row => "{row.number}", @columns, is_paged: false)

  <data_table.Table table={@table} label="Your vessels">
    view cell(row, field) {
      match field {
        "name" => "{row.name}"
        "number" => "{row.number}"
        "share" => "{wording.share(row.share, places: @places)}"
        "kg" => <strong>{locale.number(row.kg)}</strong>
        _ if objected.has(row.number) => <span class="muted">"Objected"</span>
        _ if is_open => {
          <button
            class="small"
            aria-label="Object about {row.name}"
            on.click={@objecting_to = row.number}
          >
            "Object"
          </button>
        }
        else => {}
      }
    }
  </data_table.Table>
  if holding.quotas.first_where(it => it.vessel.number == @objecting_to) is some(quota) {
    <LodgeDialog sheet={sheet} vessel={quota.vessel} on.close={@objecting_to = none}/>
  }
}

view OwnObjection(sheet: Sheet, objection: Objection, is_open: Bool) {
  live decision = calls.deciding_on(objection)
  live name = objection.vessel.name
  var is_amending = false

  action withdraw() {
    skip if running

    is_sure = await dialog.confirm(
      "Withdraw the objection about {@name}?",
      detail: if is_open {
        "Its text will be deleted."
      } else {
        "The deadline has passed, so you can't lodge it again."
      },
      accept: "Withdraw",
      is_destructive: true,
    )
    if is_sure { await Server.objections.withdraw(@decision.seen) }
  }

  <ObjectionCard objection={objection}>
    if objection.ruling is none {
      <div class="row">
        if is_open {
          <button aria-label="Amend the objection about {@name}" on.click={@is_amending = true}>
            "Amend"
          </button>
        }
        <button
          class="ghost"
          aria-label="Withdraw the objection about {@name}"
          on.click={withdraw()}
        >
          "Withdraw"
        </button>
      </div>
    } else if objection.ruling?.verdict == :upheld and sheet.stage is :provisional(_) {
      <p class="muted">"Your figures will change when the final list is published."</p>
    }
  </ObjectionCard>
  if @is_amending {
    <AmendDialog sheet={sheet} objection={objection} on.close={@is_amending = false}/>
  }
}
