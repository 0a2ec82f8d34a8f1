// An objection in full, as its owner and the office both see it.
import icons { Icon }
import ../../src/objections { CorrectionObjection, Verdict }
import ./wording

pub type Status = waiting | upheld | rejected | lapsed

pub fn status_of(objection: CorrectionObjection) -> Status {
  status(objection.ruling?.verdict, objection.is_live)
}

pub fn status(verdict: Verdict?, is_live: Bool) -> Status {
  match verdict {
    none => if is_live { :waiting } else { :lapsed }
    some(:upheld) => :upheld
    some(:rejected) => :rejected
  }
}

pub view StatusBadge(status: Status) {
  match status {
    :waiting => <span class="badge warning">"Waiting"</span>
    :upheld => <span class="badge success">"Upheld"</span>
    :rejected => <span class="badge">"Rejected"</span>
    :lapsed => <span class="badge">"Lapsed"</span>
  }
}

pub view ObjectionCard(objection: CorrectionObjection, children: view()) {
  live vessel = objection.vessel

  <article class="card stack objection">
    <header class="row">
      <h3>
        "{@vessel.name}: a share of {wording.share(objection.plea.share)}, in place of {wording.share(@vessel.share)}"
      </h3>
      <span class="end"><StatusBadge status={status_of(objection)}/></span>
    </header>
    <blockquote>{objection.plea.grounds}</blockquote>
    <p class="muted byline">
      "Lodged by {objection.lodged_by}, {wording.moment(objection.lodged_at)}"
      <span><Icon name={icons.lock}/>"Seen only by the owner and the office"</span>
    </p>
    if objection.ruling is some(ruling) {
      <div class="stack ruling">
        <h4>"The office's reasons"</h4>
        <blockquote>{ruling.reply}</blockquote>
        <p class="muted byline">"Decided by {ruling.by}, {wording.moment(ruling.at)}"</p>
      </div>
    } else if objection.reopened_at is some(at) {
      <p class="alert">"The office took back an earlier decision on {wording.moment(at)}."</p>
    }
    children()
  </article>
}
