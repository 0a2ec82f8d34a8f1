// What an officer can do to a whole list.
import calls
import router
import widgets/dialog
import ../../src/lists { Sheet }
import ../../src/publishing
import ./any_objection { AnyObjection }
import ./deadline_dialogs { ExtendDialog, PublishDialog }
import ./final_dialog { FinalButton }
import ./layout { LongTextDialog }
import ./terms_forms { TermsDialog }

pub view ListActions(sheet: Sheet, objections: List<AnyObjection>, is_open: Bool) {
  match sheet.stage {
    :draft => <DraftActions sheet={sheet}/>
    :provisional(deadline) => {
      <div class="row">
        <WithdrawButton list_id={sheet.id}/>
        <ExtendButton list_id={sheet.id} deadline={deadline}/>
        <FinalButton sheet={sheet} objections={objections} is_open={is_open}/>
      </div>
    }
    :final | :withdrawn(_) => {}
  }
}

view DraftActions(sheet: Sheet) {
  live decision = calls.deciding_on(sheet.version)
  var is_editing = false
  var is_publishing = false

  action discard() {
    skip if running

    is_sure = await dialog.confirm(
      "Discard {sheet.terms.title()}?",
      detail: "Its terms and its vessels will be deleted.",
      accept: "Discard draft",
      is_destructive: true,
    )
    if not is_sure { return }
    await Server.lists.discard(@decision.seen)
    router.push("/")
  }

  <div class="row">
    <button class="ghost" on.click={discard()}>"Discard"</button>
    <button on.click={@is_editing = true}>"Edit terms"</button>
    <button
      class="primary"
      disabled={sheet.figures.holdings.is_empty() or not sheet.look_alikes.is_empty()}
      on.click={@is_publishing = true}
    >
      "Publish provisional list"
    </button>
  </div>
  if @is_publishing {
    <PublishDialog sheet={sheet} seen={@decision.seen} on.close={@is_publishing = false}/>
  }
  if @is_editing {
    <TermsDialog sheet={sheet} on.close={@is_editing = false}/>
  }
}

view ExtendButton(list_id: Text, deadline: Moment) {
  var is_extending = false

  <button on.click={@is_extending = true}>"Extend deadline"</button>
  if @is_extending {
    <ExtendDialog list_id={list_id} deadline={deadline} on.close={@is_extending = false}/>
  }
}

view WithdrawButton(list_id: Text) {
  var is_asking = false

  <button class="ghost" on.click={@is_asking = true}>"Withdraw list"</button>
  if @is_asking {
    <LongTextDialog label="Withdraw this list" on.close={@is_asking = false}>
      <h2>"Withdraw this list?"</h2>
      <form on.submit={await Server.publishing.withdraw(list_id, form)}>
        <p>
          "This is for a mistake that no objection could mend, such as a missing vessel. Every objection lapses, and you can start a new list from this one's vessels."
        </p>
        <label>
          "The reason, which everyone can read" <textarea name="reason" required></textarea>
        </label>
        <footer>
          <button class="danger">"Withdraw for good"</button>
          <button type="button" on.click={@is_asking = false}>"Cancel"</button>
        </footer>
      </form>
    </LongTextDialog>
  }
}
