// What a list gives each owner, for those who act for them.
import calls
import locale
import widgets/dialog
import ../../share/allocation { Holding }
import ../../share/fleet { Owner }
import ../../src/lists { Sheet }
import ../../src/objections { CorrectionObjection }
import ../../src/transfers { TransferObjection }
import ./change
import ./comparison { Move }
import ./movement { WhyItMoved }
import ./objection_card { ObjectionCard, status_of }
import ./objection_forms { AmendDialog }
import ./own_transfers { OwnTransfers }
import ./own_vessels { MovedVessels, OwnVessels }
import ./wording { kg }

// A final list shows one owner at a time, since an owner's account divides the whole catch again
// for each upheld objection. Until then it shows them all, so that no transfer waits out of sight.
pub view OwnQuotas(
  sheet: Sheet,
  objections: List<CorrectionObjection>,
  transfers: List<TransferObjection>,
  is_open: Bool,
  edit chosen_id: Text?,
) {
  live holdings = sheet.figures.holdings.filter(it => sheet.own_owner_ids.has(it.owner.id))
  live choices = if sheet.stage is :final { owners_by_name(@holdings) } else { [] }
  live chosen = @choices.first_where(it => it.id == @chosen_id) else @choices.first()

  if @choices.size > 1 and @chosen is some(owner) {
    <label class="owner-choice">
      "You act for {@choices.size} owners on this list"
      <select value={owner.id} on.change={@chosen_id = value}>
        for it in @choices key it.id { <option value={it.id}>{it.name}</option> }
      </select>
    </label>
  }
  for holding in @holdings if @chosen is none or @chosen == holding.owner key holding.owner.id {
    <OwnQuota
      sheet={sheet}
      holding={holding}
      objections={objections}
      transfers={transfers}
      is_open={is_open}
    />
  }
}

fn owners_by_name(holdings: [Holding]) -> List<Owner> {
  var owners = holdings.map(it => it.owner)
  locale.sort_by(edit owners, it => it.name)
  owners
}

view OwnQuota(
  sheet: Sheet,
  holding: Holding,
  objections: List<CorrectionObjection>,
  transfers: List<TransferObjection>,
  is_open: Bool,
) {
  live own = objections.filter(it => it.vessel.owner.id == holding.owner.id)
  live move =
    sheet.before_objections.map(it => comparison.compare(it, sheet.figures).owner(holding.owner.id))

  <section class="stack own-quota" aria-label={holding.owner.name}>
    <Headline sheet={sheet} holding={holding} move={@move?.kg}/>
    if sheet.before_objections is some(provisional) and @move is some(moved) {
      <MovedVessels move={moved}/>
      <WhyItMoved sheet={sheet} provisional={provisional} owner_id={holding.owner.id}/>
    } else {
      <OwnVessels
        sheet={sheet}
        holding={holding}
        objected={@own.map(it => it.vessel.number)}
        is_open={is_open}
      />
    }
    if not @own.is_empty() { <h2>"Your objections"</h2> }
    for objection in @own key objection.vessel.number {
      <OwnObjection sheet={sheet} objection={objection} is_open={is_open}/>
    }
    <OwnTransfers sheet={sheet} holding={holding} transfers={transfers} is_open={is_open}/>
  </section>
}

view Headline(sheet: Sheet, holding: Holding, move: Move?) {
  live by_shares =
    comparison.cap_effect(sheet.terms, sheet.figures).owner(holding.owner.id).kg.before
  live from_cap = holding.kg() - @by_shares

  <header class="headline">
    <hgroup>
      <p>{holding.owner.name}</p>
      <h2>{kg(holding.kg())}</h2>
      <p>
        if move is some(total) { "{movement_of(total)} " }
        {standing(sheet, holding, @by_shares)}
      </p>
    </hgroup>
    <dl class="facts">
      <div><dt>"By your shares alone"</dt><dd>{kg(@by_shares)}</dd></div>
      <div>
        <dt>
          if holding.is_capped and @from_cap < 0 {
            if sheet.figures.unassigned == 0 { "Over the cap, passed on" } else { "Over the cap" }
          } else if @from_cap < 0 {
            "From rounding"
          } else {
            "From owners over the cap"
          }
        </dt>
        <dd>"{change.signed(@from_cap)} kg"</dd>
      </div>
    </dl>
  </header>
}

fn movement_of(total: Move) -> Text {
  if total.change() == 0 { return "The same as on the provisional list." }
  direction = if total.change() > 0 { "Up" } else { "Down" }
  "{direction} {kg(total.change().abs())} from the provisional {kg(total.before)}."
}

fn standing(sheet: Sheet, holding: Holding, by_shares: Int) -> Text {
  if sheet.stage is :withdrawn(_) { return "This list was withdrawn, so it gives you no quota." }
  room = sheet.terms.cap_kg() - holding.kg()
  if holding.is_capped and by_shares > holding.kg() {
    "Your shares would give you more, but the cap holds your total here."
  } else if holding.is_capped {
    "The cap holds your total here."
  } else if room == 0 {
    "You are exactly at the cap."
  } else {
    "You are {kg(room)} under the cap."
  }
}

view OwnObjection(sheet: Sheet, objection: CorrectionObjection, is_open: Bool) {
  live decision = calls.deciding_on(objection)
  live name = objection.vessel.name
  var is_amending = false

  action withdraw() {
    skip if running

    is_sure = await dialog.confirm(
      "Withdraw the objection about {@name}?",
      detail: if is_open {
        "Its text will be deleted."
      } else {
        "The deadline has passed, so you can't lodge it again."
      },
      accept: "Withdraw",
      is_destructive: true,
    )
    if is_sure { await Server.objections.withdraw(@decision.seen) }
  }

  <ObjectionCard objection={objection}>
    if status_of(objection) == :waiting {
      <div class="row">
        if is_open {
          <button aria-label="Amend the objection about {@name}" on.click={@is_amending = true}>
            "Amend"
          </button>
        }
        <button
          class="ghost"
          aria-label="Withdraw the objection about {@name}"
          on.click={withdraw()}
        >
          "Withdraw"
        </button>
      </div>
    } else if status_of(objection) == :upheld and objection.is_live {
      <p class="muted">"The corrected share will count on the final list."</p>
    }
  </ObjectionCard>
  if @is_amending {
    <AmendDialog sheet={sheet} objection={objection} on.close={@is_amending = false}/>
  }
}
