// Publishing the final list, after a last look at what it changes.
import calls
import widgets/dialog
import widgets/toasts
import ../../share/fleet
import ../../src/lists { Sheet }
import ../../src/publishing { Closing }
import ./any_objection { AnyObjection, Clashes, corrections_in, transfers_in }
import ./comparison
import ./impact

pub view FinalButton(sheet: Sheet, objections: List<AnyObjection>, is_open: Bool) {
  var is_asking = false
  live upheld = objections.filter(it => it.status() == :upheld)
  live waiting = objections.count(it => it.status() == :waiting)
  live closing = Closing {
    list_id: sheet.id,
    upheld: corrections_in(@upheld),
    transfers: transfers_in(@upheld),
  }

  live clashes = fleet.clashes(sheet.figures.vessels(), @closing.upheld, @closing.transfers)
  live is_ready = not is_open and @waiting == 0 and @clashes.is_empty()
  live decision = calls.deciding_on(@closing)

  <button class.primary={@is_ready} on.click={@is_asking = true}>"Publish final list"</button>
  if @is_asking {
    <dialog.Dialog aria-label="Publish the final list" on.close={@is_asking = false}>
      <h2>"Publish the final list"</h2>
      <form
        on.submit={
          await Server.publishing.final(@decision.seen)
          toasts.show("The final list is published.", kind: :success)
        }
      >
        if is_open {
          <p class="alert warning">
            "Owners may still object, so this has to wait for the deadline."
          </p>
        }
        if @waiting > 0 {
          <p class="alert warning">
            "{@waiting.with_noun("objection is", "objections are")} still waiting for a decision."
          </p>
        }
        if not @clashes.is_empty() {
          <Clashes clashes={@clashes}>{fleet.clash_advice}</Clashes>
        }
        if @is_ready {
          final =
            sheet.figures.upholding(sheet.terms, @closing.upheld, transfers: @closing.transfers)
          <p>
            "{@upheld.size} of {objections.size.with_noun("objection", "objections")} upheld. "
            {impact.summary(comparison.compare(sheet.figures, final))}
          </p>
          <p>"After this, no figure or decision can be changed."</p>
        }
        <footer>
          <button class="primary" disabled={not @is_ready}>"Publish"</button>
          <button type="button" on.click={@is_asking = false}>"Cancel"</button>
        </footer>
      </form>
    </dialog.Dialog>
  }
}
