// The dialogs in which an owner lodges a correction and amends it.
import editing { Draft }
import ../../share/fleet { Correction, Vessel }
import ../../src/lists { Sheet }
import ../../src/objections { CorrectionObjection, Plea }
import ./estimate { Estimate }
import ./layout { DialogButtons, Field, LongTextDialog }
import ./wording

pub view LodgeCorrectionDialog(sheet: Sheet, vessel: Vessel, on.close) {
  var draft = Draft<Plea>.blank()

  <LongTextDialog label="Lodge an objection" on.close={on.close()}>
    <h2>"Object to the share of {vessel.name}"</h2>
    <form
      edits={edit @draft}
      key={vessel.number}
      on.submit={
        await Server.objections.lodge(sheet.id, vessel.number, form)
        await on.close()
      }
    >
      <PleaFields sheet={sheet} vessel={vessel} draft={edit @draft}/>
      <DialogButtons accept="Lodge objection" on.cancel={on.close()}/>
    </form>
  </LongTextDialog>
}

pub view AmendCorrectionDialog(sheet: Sheet, correction: CorrectionObjection, on.close) {
  var draft = Draft.of(correction.plea)

  <LongTextDialog label="Amend the objection" on.close={on.close()}>
    <h2>"Amend the objection about {correction.vessel.name}"</h2>
    <form
      edits={edit @draft}
      key={correction.vessel.number}
      on.submit={
        await Server.objections.amend(sheet.id, correction.vessel.number, form)
        await on.close()
      }
    >
      <PleaFields sheet={sheet} vessel={correction.vessel} draft={edit @draft}/>
      <DialogButtons accept="Save" on.cancel={on.close()}/>
    </form>
  </LongTextDialog>
}

view PleaFields(sheet: Sheet, vessel: Vessel, edit draft: Draft<Plea>) {
  <Field
    label="The share that it should have"
    hint="The recorded share is {wording.share(vessel.share)}."
    inputmode="decimal"
    value={edit @draft.share}
    required
    autofocus
  />
  if @draft.share.value() is some(share) {
    <Estimate
      before={sheet.figures}
      after={sheet.figures.upholding(sheet.terms, [Correction { number: vessel.number, share }])}
      owner_id={vessel.owner.id}
      numbers={[vessel.number]}
    />
  }
  <div>
    <label>
      "Your grounds" <textarea class="statement" value={edit @draft.grounds} required></textarea>
    </label>
    <small class="muted">
      "Only the office and those who act for {vessel.owner.name} can read this. If it's upheld, the corrected share is published."
    </small>
  </div>
}
