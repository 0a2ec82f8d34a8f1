// Publishing the final list, after a last look at what it changes.
import calls
import widgets/dialog
import widgets/toasts
import ../../src/lists { Sheet }
import ../../src/objections { Objection }
import ../../src/publishing { Closing }
import ./comparison
import ./docket { correction }
import ./impact
import ./objection_card { status_of }

pub view FinalButton(sheet: Sheet, objections: List<Objection>, is_open: Bool) {
  var is_asking = false
  live upheld = objections.filter(it => status_of(it) == :upheld).map(correction)
  live waiting = objections.count(it => it.ruling is none)
  live is_ready = not is_open and @waiting == 0
  live decision = calls.deciding_on(Closing { list_id: sheet.id, upheld: @upheld })

  <button class.primary={@is_ready} on.click={@is_asking = true}>"Publish final list"</button>
  if @is_asking {
    <dialog.Dialog aria-label="Publish the final list" on.close={@is_asking = false}>
      <h2>"Publish the final list"</h2>
      <form
        on.submit={
          await Server.publishing.final(@decision.seen)
          toasts.show("The final list is published.", kind: :success)
        }
      >
        if is_open {
          <p class="alert warning">
            "Owners may still object, so this has to wait for the deadline."
          </p>
        }
        if @waiting > 0 {
          <p class="alert warning">
            "{@waiting.with_noun("objection is", "objections are")} still waiting for a decision."
          </p>
        }
        if @is_ready {
          <p>
            "{@upheld.size} of {objections.size.with_noun("objection", "objections")} upheld. "
            {impact.summary(
              comparison.compare(sheet.figures, sheet.figures.upholding(sheet.terms, @upheld))
            )}
          </p>
          <p>"After this, no figure or decision can be changed."</p>
        }
        <footer>
          <button class="primary" disabled={not @is_ready}>"Publish"</button>
          <button type="button" on.click={@is_asking = false}>"Cancel"</button>
        </footer>
      </form>
    </dialog.Dialog>
  }
}
