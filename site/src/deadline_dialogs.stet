// The dialogs that publish a provisional list and extend its deadline.
import calls { Seen }
import locale
import time
import widgets/dialog
import widgets/toasts
import ../../src/lists { Sheet, Version }
import ../../src/publishing
import ./layout { DialogButtons, Field }
import ./unrepresented { OwnersWhoCannotObject }
import ./wording { kg }

pub view PublishDialog(sheet: Sheet, seen: Seen<Version>, on.close) {
  var suggested = evening_after(Clock.now(), days: 14)
  live vessel_count = sheet.figures.quotas().size.with_noun("vessel", "vessels")

  <dialog.Dialog aria-label="Publish the provisional list" on.close={on.close()}>
    <h2>"Publish the provisional list"</h2>
    <form
      on.submit={
        await Server.publishing.provisional(seen, form)
        toasts.show("The provisional list is published.", kind: :success)
      }
    >
      <p>
        "This gives {kg(sheet.terms.allowed_catch - sheet.figures.unassigned)} to {@vessel_count}. "
        "From then on, only an upheld objection can change a figure."
      </p>
      <OwnersWhoCannotObject sheet={sheet}/>
      <DeadlineField suggested={@suggested}/>
      <DialogButtons accept="Publish" on.cancel={on.close()}/>
    </form>
  </dialog.Dialog>
}

pub view ExtendDialog(list_id: Text, deadline: Moment, on.close) {
  var suggested = evening_after(max(deadline, Clock.now()), days: 7)

  <dialog.Dialog aria-label="Extend the deadline" on.close={on.close()}>
    <h2>"Extend the deadline"</h2>
    // allow(unchecked-edit): the server only takes a later deadline, so this can't undo another's.
    <form
      on.submit={
        await Server.publishing.extend_deadline(list_id, form)
        await on.close()
      }
    >
      <p>"It's now {wording.moment(deadline)}."</p>
      <DeadlineField suggested={@suggested}/>
      <DialogButtons accept="Extend" on.cancel={on.close()}/>
    </form>
  </dialog.Dialog>
}

view DeadlineField(suggested: Text) {
  <Field
    label="Owners may object until"
    hint="The final list has to wait for this. It can be put off, but never brought forward."
    name="deadline"
    type="datetime-local"
    value={suggested}
    required
  />
}

// The last minute of a later day on this device's calendar, as a datetime-local field takes it.
fn evening_after(start: Moment, days: Int) -> Text {
  later = start + 24h * days
  "{locale.local_date(later) else time.date(later)}T23:59"
}
