// The dialogs in which an owner lodges an objection and amends it.
import editing { Draft }
import ../../share/allocation { Allocation }
import ../../share/fleet { Correction, Vessel }
import ../../src/lists { Sheet }
import ../../src/objections { CorrectionObjection, Plea }
import ./change { MoveFact }
import ./comparison
import ./layout { DialogButtons, Field, LongTextDialog }
import ./wording

pub view LodgeDialog(sheet: Sheet, vessel: Vessel, on.close) {
  var draft = Draft<Plea>.blank()

  <LongTextDialog label="Lodge an objection" on.close={on.close()}>
    <h2>"Object to the share of {vessel.name}"</h2>
    <form
      edits={edit @draft}
      key={vessel.number}
      on.submit={
        await Server.objections.lodge(sheet.id, vessel.number, form)
        await on.close()
      }
    >
      <PleaFields sheet={sheet} vessel={vessel} draft={edit @draft}/>
      <DialogButtons accept="Lodge objection" on.cancel={on.close()}/>
    </form>
  </LongTextDialog>
}

pub view AmendDialog(sheet: Sheet, objection: CorrectionObjection, on.close) {
  var draft = Draft.of(objection.plea)

  <LongTextDialog label="Amend the objection" on.close={on.close()}>
    <h2>"Amend the objection about {objection.vessel.name}"</h2>
    <form
      edits={edit @draft}
      key={objection.vessel.number}
      on.submit={
        await Server.objections.amend(sheet.id, objection.vessel.number, form)
        await on.close()
      }
    >
      <PleaFields sheet={sheet} vessel={objection.vessel} draft={edit @draft}/>
      <DialogButtons accept="Save" on.cancel={on.close()}/>
    </form>
  </LongTextDialog>
}

view PleaFields(sheet: Sheet, vessel: Vessel, edit draft: Draft<Plea>) {
  <Field
    label="The share that it should have"
    hint="The recorded share is {wording.share(vessel.share)}."
    inputmode="decimal"
    value={edit @draft.share}
    required
    autofocus
  />
  if @draft.share.value() is some(share) {
    <Estimate
      before={sheet.figures}
      after={sheet.figures.upholding(sheet.terms, [Correction { number: vessel.number, share }])}
      owner_id={vessel.owner.id}
      numbers={[vessel.number]}
    />
  }
  <div>
    <label>
      "Your grounds" <textarea class="statement" value={edit @draft.grounds} required></textarea>
    </label>
    <small class="muted">
      "Only the office and those who act for {vessel.owner.name} can read this. If it's upheld, the corrected share is published."
    </small>
  </div>
}

// This is given the provisional list and what one objection makes of it, so it gives away nothing
// of anyone else's. It has a row for each vessel in `numbers` that is this owner's.
pub view Estimate(before: Allocation, after: Allocation, owner_id: Text, numbers: List<Int>) {
  live own = comparison.compare(before, after).owner(owner_id)

  <div class="estimate stack" role="status">
    <strong>"If this were the only objection upheld"</strong>
    <dl class="facts">
      for it in @own.vessels if numbers.has(it.vessel.number) key it.vessel.number {
        <MoveFact label={it.vessel.name} kg={it.kg}/>
      }
      <MoveFact label="Your total" kg={@own.kg}/>
    </dl>
    if @own.is_capped {
      <p class="muted">"The cap would hold your total at {wording.kg(@own.kg.after)}."</p>
    }
  </div>
}
