// The dialogs that start a list and change its terms.
import editing { Draft }
import router
import time
import widgets/dialog
import ../../share/terms { Terms }
import ../../src/lists
import ./layout { DialogButtons, Field }
import ./wording

pub view NewListDialog(on.close) {
  var this_year = time.date(Clock.now()).year
  var draft = Draft<Terms>.blank().preset((edit new) => new.year.set(@this_year))

  <dialog.Dialog aria-label="New list" on.close={on.close()}>
    <h2>"New list"</h2>
    <form
      edits={edit @draft}
      key={1}
      on.submit={
        id = await Server.lists.create(form)
        router.push("/lists/{id}?tab=vessels")
      }
    >
      <TermsFields draft={edit @draft}/>
      <DialogButtons accept="Create draft" on.cancel={on.close()}/>
    </form>
  </dialog.Dialog>
}

pub view TermsDialog(sheet: lists.Sheet, on.close) {
  var draft = Draft.of(sheet.terms)

  <dialog.Dialog aria-label="Terms" on.close={on.close()}>
    <h2>"Terms"</h2>
    <form
      edits={edit @draft}
      key={sheet.id}
      on.submit={
        await Server.lists.change_terms(sheet.id, form)
        on.close()
      }
    >
      <TermsFields draft={edit @draft}/>
      <DialogButtons accept="Save" on.cancel={on.close()}/>
    </form>
  </dialog.Dialog>
}

view TermsFields(edit draft: Draft<Terms>) {
  <div class="pair">
    <Field label="Species" value={edit @draft.species} required autofocus/>
    <Field
      label="Fishing year"
      hint="The year in which it starts."
      inputmode="numeric"
      value={edit @draft.year}
      required
    />
    <Field
      label="Allowed catch (kg)"
      hint={
        if @draft.allowed_catch.value() is some(kg) {
          wording.tonnes(kg)
        } else {
          "In whole kilograms."
        }
      }
      inputmode="numeric"
      value={edit @draft.allowed_catch}
      required
    />
    <Field
      label="Cap on one owner (%)"
      hint={
        if @draft.value() is some(typed) {
          "That's {wording.kg(typed.cap_kg())}."
        } else {
          "Of the allowed catch."
        }
      }
      inputmode="decimal"
      value={edit @draft.cap}
      required
    />
  </div>
}
