// The dialogs that add a vessel to a draft, and change or remove one.
import calls
import editing { Draft }
import text_search
import widgets/combobox
import widgets/dialog
import ../../share/fleet { Entry, Vessel }
import ../../share/spelling
import ../../src/owners
import ../../src/vessels
import ./layout { DialogButtons, Field }

// This stays open, since vessels are entered one after another.
pub view NewVesselDialog(list_id: Text, on.close) {
  var draft = Draft<Entry>.blank()
  var added = ""

  <dialog.Dialog aria-label="Add vessels" on.close={on.close()}>
    <h2>"Add vessels"</h2>
    <form
      edits={edit @draft}
      key={list_id}
      on.submit={
        await Server.vessels.add(list_id, form)
        @added = @draft.name.text()
        form.reset()
        Window.focus("vessel-number")
      }
    >
      <VesselFields draft={edit @draft}/>
      <footer>
        <button class="primary">"Add"</button>
        <button type="button" on.click={on.close()}>"Done"</button>
        <p role="status" class="success">
          if not @added.is_empty() { "Added {@added}." }
        </p>
      </footer>
    </form>
  </dialog.Dialog>
}

pub view VesselDialog(list_id: Text, vessel: Vessel, on.close) {
  var draft = Draft.of(vessel.entry())
  live decision = calls.deciding_on(vessel)

  action remove() {
    skip if running

    if await dialog.confirm(
      "Remove {vessel.name} from this list?",
      accept: "Remove",
      is_destructive: true,
    ) {
      await Server.vessels.remove(list_id, @decision.seen)
      await on.close()
    }
  }

  <dialog.Dialog aria-label="Edit vessel" on.close={on.close()}>
    <header class="row">
      <h2>{vessel.name}</h2>
      <button type="button" class="ghost end" on.click={remove()}>"Remove vessel"</button>
    </header>
    <form
      edits={edit @draft}
      key={vessel.number}
      on.submit={
        await Server.vessels.change(list_id, vessel.number, form)
        await on.close()
      }
    >
      <VesselFields draft={edit @draft}/>
      <DialogButtons accept="Save" on.cancel={on.close()}/>
    </form>
  </dialog.Dialog>
}

view VesselFields(edit draft: Draft<Entry>) {
  live known = Server.owners.names()
  live owner = @draft.owner.text()
  live matches = (@known else []).filter(name => text_search.contains(name, @owner))
  live is_new = not @owner.is_blank()
    and @known is some(names)
    and not names.any(name => spelling.name_key(name) == spelling.name_key(@owner))

  <div class="pair">
    <Field
      label="Registration number"
      id="vessel-number"
      inputmode="numeric"
      value={edit @draft.number}
      required
      autofocus
    />
    <Field label="Vessel name" value={edit @draft.name} required autocomplete="off"/>
  </div>
  <div>
    <label>
      "Owner"
      <combobox.Combobox
        text={@owner}
        options={@matches[..min(@matches.size, 8)]}
        form-part={edit @draft.owner}
        on.input={editing.enter(edit @draft.owner, value)}
        on.pick={editing.enter(edit @draft.owner, value)}
      >
        view row(name) { {name} }
      </combobox.Combobox>
    </label>
    <small class={if @is_new { "warning" } else { "muted" }}>
      if @is_new {
        "This is a new owner, who will have a cap of their own."
      } else {
        "The cap counts all of an owner's vessels together."
      }
    </small>
  </div>
  <Field
    label="Recorded share"
    hint="Shares count against each other, so they needn't add up to 100."
    inputmode="decimal"
    value={edit @draft.share}
    required
  />
}
