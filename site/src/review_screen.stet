// One objection, what upholding it would do to everyone, and the office's decision.
import calls { Seen }
import icons { Icon }
import widgets/dialog
import ../../src/deciding
import ../../src/lists { Sheet }
import ../../src/objections { Objection }
import ./change { MoveFact }
import ./comparison
import ./docket { correction }
import ./impact { Impact }
import ./layout { Shell }
import ./objection_card { ObjectionCard, status_of }

view ReviewScreen(id: Text, number: Int) at "/lists/{id}/objections/{number}" in Shell {
  live sheet = await Server.lists.one(id)
  live objections = await Server.objections.all(id)
  live others = @objections.filter(it => it.vessel.number != number)
  live waiting = @others.filter(it => status_of(it) == :waiting).map(it => it.vessel)
  live following = @waiting.first_where(it => it.number > number) else @waiting.first()

  <title>"An objection to {@sheet.terms.title()}"</title>
  <nav class="row">
    <a class="back" href="/lists/{id}?tab=objections">
      <Icon name={icons.arrow_left}/>{@sheet.terms.title()}
    </a>
    if @sheet.may_manage and @following is some(next) {
      <a class="back end" href="/lists/{id}/objections/{next.number}">
        "Next waiting: {next.name}"
        <Icon name={icons.arrow_right}/>
      </a>
    }
  </nav>
  if @sheet.may_manage
      and @objections.first_where(it => it.vessel.number == number) is some(objection) {
    <Review
      sheet={@sheet}
      objection={objection}
      upheld={@others.filter(it => status_of(it) == :upheld)}
    />
  } else if @sheet.may_manage {
    <p class="empty">"There's no objection about this vessel. Its owner may have withdrawn it."</p>
  } else {
    <p class="empty">"Only the office reviews objections."</p>
  }
}

// `upheld` has the other objections that have been upheld so far.
view Review(sheet: Sheet, objection: Objection, upheld: List<Objection>) {
  live decision = calls.deciding_on(objection)
  live vessel = objection.vessel
  live provisional = sheet.before_objections else sheet.figures
  live without = @provisional.upholding(sheet.terms, upheld.map(correction))
  live moves =
    comparison.compare(@without, @without.upholding(sheet.terms, [correction(objection)]))
  live own = @moves.owner(@vessel.owner.id)

  <h1>"Objection from {@vessel.owner.name}"</h1>
  <div class="columns review">
    <ObjectionCard objection={objection}>
      if objection.ruling is not none and objection.may_decide and objection.is_live {
        <ReopenButton seen={@decision.seen}/>
      }
    </ObjectionCard>
    <div class="stack">
      <div class="estimate stack">
        <strong>"What upholding it does for its owner"</strong>
        <dl class="facts">
          <MoveFact label={@vessel.name} kg={@own.vessel(@vessel.number).kg}/>
          <MoveFact label="All their vessels" kg={@own.kg}/>
        </dl>
      </div>
      if status_of(objection) == :waiting {
        if objection.may_decide {
          <DecisionForm seen={@decision.seen}/>
        } else {
          <p class="alert">"You have acted for this owner, so another officer has to decide."</p>
        }
      }
    </div>
  </div>
  <section class="stack preview">
    <hgroup>
      <h2>"What it does to everyone"</h2>
      <p>
        if upheld.is_empty() {
          "This is against the provisional list, since no other objection has been upheld."
        } else {
          "Both columns count {upheld.size.with_noun("other upheld objection", "other upheld objections")}. The order of upholding makes no difference to the final list."
        }
      </p>
    </hgroup>
    <Impact comparison={@moves} labels={("Without it", "With it")} marked={[@vessel.owner.id]}/>
  </section>
}

view DecisionForm(seen: Seen<Objection>) {
  <form on.submit={await Server.deciding.decide(seen, form)}>
    <label>
      "Your reasons, for the owner" <textarea class="statement" name="reply" required></textarea>
    </label>
    <footer>
      <button class="primary" name="verdict" value="upheld">"Uphold"</button>
      <button name="verdict" value="rejected">"Reject"</button>
    </footer>
  </form>
}

view ReopenButton(seen: Seen<Objection>) {
  action reopen() {
    skip if running

    is_sure = await dialog.confirm(
      "Take this decision back?",
      detail: "Its reasons will be deleted, and the owner will see that the objection is waiting again.",
      accept: "Take it back",
    )
    if is_sure { await Server.deciding.reopen(seen) }
  }

  <div class="row"><button on.click={reopen()}>"Reopen"</button></div>
}
