// What an officer can do to a whole draft.
import calls
import router
import widgets/dialog
import ../../src/lists { Sheet }
import ./terms_forms { TermsDialog }

pub view DraftActions(sheet: Sheet) {
  live decision = calls.deciding_on(sheet.version)
  var is_editing = false

  action discard() {
    skip if running

    is_sure = await dialog.confirm(
      "Discard {sheet.terms.title()}?",
      detail: "Its terms and its vessels will be deleted.",
      accept: "Discard draft",
      is_destructive: true,
    )
    if not is_sure { return }
    await Server.lists.discard(@decision.seen)
    router.push("/")
  }

  <div class="row">
    <button class="ghost" on.click={discard()}>"Discard"</button>
    <button on.click={@is_editing = true}>"Edit terms"</button>
  </div>
  if @is_editing {
    <TermsDialog sheet={sheet} on.close={@is_editing = false}/>
  }
}
