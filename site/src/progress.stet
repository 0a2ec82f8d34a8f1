// Where a list is in its procedure.
import locale
import ../../share/stage { Stage }
import ../../src/lists { Sheet }
import ./wording

pub view StageBadge(stage: Stage) {
  match stage {
    :draft => <span class="badge">"Draft"</span>
    :provisional(_) => <span class="badge warning">"Provisional"</span>
    :final => <span class="badge success">"Final"</span>
    :withdrawn(_) => <span class="badge danger">"Withdrawn"</span>
  }
}

pub view Progress(sheet: Sheet, is_open: Bool) {
  <ol class="progress" aria-label="Progress">
    if sheet.provisional_at is some(at) {
      <Step title="Provisional list" state={:done}>"Published {locale.moment_date(at)}"</Step>
    } else {
      <Step title="Provisional list" state={:current}>"Only the office can see this draft"</Step>
    }
    match sheet.stage {
      :draft => <Step title="Objections" state={:ahead}>
        "Owners may ask for a corrected share"
      </Step>
      :provisional(deadline) if is_open => <Step title="Objections" state={:current}>
        "Open until {wording.moment(deadline)}"
      </Step>
      :provisional(deadline) => <Step title="Objections" state={:done}>
        "Closed {wording.moment(deadline)}"
      </Step>
      :withdrawn(_) => {}
      :final => <Step title="Objections" state={:done}>"All decided"</Step>
    }
    if sheet.final_at is some(at) {
      <Step title="Final list" state={:done}>"Published {locale.moment_date(at)}"</Step>
    } else {
      is_next = sheet.stage is :provisional(_) and not is_open
      <Step title="Final list" state={if is_next { :current } else { :ahead }}>
        "Once every objection is decided"
      </Step>
    }
  </ol>
}

type StepState = done | current | ahead

view Step(title: Str, state: StepState, children: view()) {
  <li class.done={state is :done} aria-current={if state is :current { "step" }}>
    <strong>{title}</strong>
    <span>children()</span>
  </li>
}
