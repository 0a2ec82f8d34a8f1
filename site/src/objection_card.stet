// An objection in full, as its owner and the office both see it.
import icons { Icon }
import ../../src/objections { Objection }
import ./wording

pub view ObjectionCard(objection: Objection, children: view()) {
  live vessel = objection.vessel

  <article class="card stack objection">
    <header class="row">
      <h3>
        "{@vessel.name}: a share of {wording.share(objection.plea.share)}, in place of {wording.share(@vessel.share)}"
      </h3>
    </header>
    <blockquote>{objection.plea.grounds}</blockquote>
    <p class="muted byline">
      "Lodged by {objection.lodged_by}, {wording.moment(objection.lodged_at)}"
      <span><Icon name={icons.lock}/>"Seen only by the owner and the office"</span>
    </p>
    children()
  </article>
}
