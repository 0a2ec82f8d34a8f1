// A correction in full, as its owner and the office both see it.
import ../../src/objections { CorrectionObjection }
import ./card_parts { CardHeader, Decided, Quoted, Reasons, Reopened, Status }
import ./wording

pub fn status_of_correction(correction: CorrectionObjection) -> Status {
  card_parts.status(correction.ruling?.verdict, correction.is_live)
}

pub view CorrectionCard(correction: CorrectionObjection, children: view()) {
  live vessel = correction.vessel

  <article class="card stack objection">
    <CardHeader status={status_of_correction(correction)}>
      "{@vessel.name}: a share of {wording.share(correction.plea.share)}, in place of {wording.share(@vessel.share)}"
    </CardHeader>
    <Quoted
      text={correction.plea.grounds}
      verb="Lodged"
      by={correction.lodged_by}
      at={correction.lodged_at}
      owner="the owner"
    />
    if correction.ruling is some(ruling) {
      <Decided by={ruling.by} at={ruling.at}>
        <Reasons heading="The office's reasons" text={ruling.reply}/>
      </Decided>
    } else if correction.reopened_at is some(at) {
      <Reopened at={at}/>
    }
    children()
  </article>
}
