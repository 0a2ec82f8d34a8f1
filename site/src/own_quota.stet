// What a list gives each owner, for those who act for them.
import calls
import locale
import ../../share/allocation { Holding }
import ../../share/fleet { Owner }
import ../../src/lists { Sheet }
import ../../src/objections { CorrectionObjection }
import ../../src/transfers { TransferObjection }
import ./card_parts { AmendOrWithdraw }
import ./change
import ./comparison { Move }
import ./correction_card { CorrectionCard, status_of_correction }
import ./correction_forms { AmendCorrectionDialog }
import ./movement { WhyItMoved }
import ./own_transfers { OwnTransfers }
import ./own_vessels { MovedVessels, OwnVessels }
import ./wording { kg }

// A final list shows one owner at a time, since an owner's account divides the whole catch again
// for each upheld objection. Until then it shows them all, so that no transfer waits out of sight.
pub view OwnQuotas(
  sheet: Sheet,
  corrections: List<CorrectionObjection>,
  transfers: List<TransferObjection>,
  is_open: Bool,
  edit chosen_id: Text?,
) {
  live holdings = sheet.figures.holdings.filter(it => sheet.own_owner_ids.has(it.owner.id))
  live choices = if sheet.stage is :final { owners_by_name(@holdings) } else { [] }
  live chosen = @choices.first_where(it => it.id == @chosen_id) else @choices.first()

  if @choices.size > 1 and @chosen is some(owner) {
    <label class="owner-choice">
      "You act for {@choices.size} owners on this list"
      <select value={owner.id} on.change={@chosen_id = value}>
        for it in @choices key it.id { <option value={it.id}>{it.name}</option> }
      </select>
    </label>
  }
  for holding in @holdings if @chosen is none or @chosen == holding.owner key holding.owner.id {
    <OwnQuota
      sheet={sheet}
      holding={holding}
      corrections={corrections}
      transfers={transfers}
      is_open={is_open}
    />
  }
}

fn owners_by_name(holdings: [Holding]) -> List<Owner> {
  var owners = holdings.map(it => it.owner)
  locale.sort_by(edit owners, it => it.name)
  owners
}

view OwnQuota(
  sheet: Sheet,
  holding: Holding,
  corrections: List<CorrectionObjection>,
  transfers: List<TransferObjection>,
  is_open: Bool,
) {
  live own = corrections.filter(it => it.vessel.owner.id == holding.owner.id)
  live move =
    sheet.before_objections.map(it => comparison.compare(it, sheet.figures).owner(holding.owner.id))

  <section class="stack own-quota" aria-label={holding.owner.name}>
    <Headline sheet={sheet} holding={holding} move={@move?.kg}/>
    if sheet.before_objections is some(provisional) and @move is some(moved) {
      <MovedVessels move={moved}/>
      <WhyItMoved sheet={sheet} provisional={provisional} owner_id={holding.owner.id}/>
    } else {
      <OwnVessels
        sheet={sheet}
        holding={holding}
        objected={@own.map(it => it.vessel.number)}
        is_open={is_open}
      />
    }
    if not @own.is_empty() { <h2>"Your objections"</h2> }
    for correction in @own key correction.vessel.number {
      <OwnCorrection sheet={sheet} correction={correction} is_open={is_open}/>
    }
    <OwnTransfers sheet={sheet} holding={holding} transfers={transfers} is_open={is_open}/>
  </section>
}

view Headline(sheet: Sheet, holding: Holding, move: Move?) {
  live by_shares =
    comparison.cap_effect(sheet.terms, sheet.figures).owner(holding.owner.id).kg.before
  live from_cap = holding.kg() - @by_shares

  <header class="headline">
    <hgroup>
      <p>{holding.owner.name}</p>
      <h2>{kg(holding.kg())}</h2>
      <p>
        if move is some(total) { "{movement_of(total)} " }
        {standing(sheet, holding, @by_shares)}
      </p>
    </hgroup>
    <dl class="facts">
      <div><dt>"By your shares alone"</dt><dd>{kg(@by_shares)}</dd></div>
      <div>
        <dt>
          if holding.is_capped and @from_cap < 0 {
            if sheet.figures.unassigned == 0 { "Over the cap, passed on" } else { "Over the cap" }
          } else if @from_cap < 0 {
            "From rounding"
          } else {
            "From owners over the cap"
          }
        </dt>
        <dd>"{change.signed(@from_cap)} kg"</dd>
      </div>
    </dl>
  </header>
}

fn movement_of(total: Move) -> Text {
  if total.change() == 0 { return "The same as on the provisional list." }
  direction = if total.change() > 0 { "Up" } else { "Down" }
  "{direction} {kg(total.change().abs())} from the provisional {kg(total.before)}."
}

fn standing(sheet: Sheet, holding: Holding, by_shares: Int) -> Text {
  if sheet.stage is :withdrawn(_) { return "This list was withdrawn, so it gives you no quota." }
  room = sheet.terms.cap_kg() - holding.kg()
  if holding.is_capped and by_shares > holding.kg() {
    "Your shares would give you more, but the cap holds your total here."
  } else if holding.is_capped {
    "The cap holds your total here."
  } else if room == 0 {
    "You are exactly at the cap."
  } else {
    "You are {kg(room)} under the cap."
  }
}

view OwnCorrection(sheet: Sheet, correction: CorrectionObjection, is_open: Bool) {
  live decision = calls.deciding_on(correction)
  live status = status_of_correction(correction)
  var is_amending = false

  <CorrectionCard correction={correction}>
    if @status == :waiting {
      <AmendOrWithdraw
        name="the objection about {correction.vessel.name}"
        deleted="Its text"
        is_open={is_open}
        on.amend={@is_amending = true}
        on.withdraw={await Server.objections.withdraw(@decision.seen)}
      />
    } else if @status == :upheld and correction.is_live {
      <p class="muted">"The corrected share will count on the final list."</p>
    }
  </CorrectionCard>
  if @is_amending {
    <AmendCorrectionDialog sheet={sheet} correction={correction} on.close={@is_amending = false}/>
  }
}
