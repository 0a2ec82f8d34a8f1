// One objection, what upholding it would do to everyone, and the office's decision.
import icons { Icon }
import ../../src/lists { Sheet }
import ../../src/objections
import ../../src/transfers { Ends }
import ./any_objection { AnyObjection, Clashes, ObjectionKey, of_both_kinds }
import ./change { MoveFact }
import ./comparison { Comparison, provisional_figures }
import ./decision_forms { Decision }
import ./impact { Impact }
import ./layout { Shell }
import ./card_parts { StatusBadge }
import ./wording

// Each address needs a screen of its own, and only a screen can await its queries.
view CorrectionScreen(id: Text, number: Int) at "/lists/{id}/objections/{number}" in Shell {
  live sheet = await Server.lists.one(id)
  live corrections = await Server.objections.all(id)
  live transfers = await Server.transfers.all(id, none)
  live docket = of_both_kinds(@corrections, @transfers)

  <ReviewPage sheet={@sheet} docket={@docket} reviewed={:correction(number)}/>
}

// The office is sent a transfer's texts only when it names that one.
view TransferScreen(
  id: Text,
  buyer: Int,
  seller: Int,
) at "/lists/{id}/transfers/{buyer}/{seller}" in Shell {
  live sheet = await Server.lists.one(id)
  live corrections = await Server.objections.all(id)
  live transfers = await Server.transfers.all(id, Ends { buyer, seller })
  live docket = of_both_kinds(@corrections, @transfers)

  <ReviewPage sheet={@sheet} docket={@docket} reviewed={:transfer(Ends { buyer, seller })}/>
}

view ReviewPage(sheet: Sheet, docket: List<AnyObjection>, reviewed: ObjectionKey) {
  live others = docket.filter(it => it.key() != reviewed)
  live waiting = @others.filter(it => it.status() == :waiting)
  live following =
    @waiting.first_where(it => it.numbers() > reviewed.numbers()) else @waiting.first()

  <title>"An objection to {sheet.terms.title()}"</title>
  <nav class="row">
    <a class="back" href="/lists/{sheet.id}?tab=objections">
      <Icon name={icons.arrow_left}/>{sheet.terms.title()}
    </a>
    if sheet.may_manage and @following is some(next) {
      <a class="back end" href={next.review_link()}>
        "Next waiting: {next.name()}"
        <Icon name={icons.arrow_right}/>
      </a>
    }
  </nav>
  if not sheet.may_manage {
    <p class="empty">"Only the office reviews objections."</p>
  } else if docket.first_where(it => it.key() == reviewed) is some(objection) {
    <Review sheet={sheet} objection={objection} others={@others}/>
  } else {
    <p class="empty">
      match reviewed {
        :correction(_) => "There's no objection about this vessel. Its owner may have withdrawn it."
        :transfer(_) => "There's no such transfer. Its buyer may have withdrawn it."
      }
    </p>
  }
}

view Review(sheet: Sheet, objection: AnyObjection, others: List<AnyObjection>) {
  live upheld = others.filter(it => it.status() == :upheld)
  live without = any_objection.outcome(sheet, @upheld)
  live with_it = any_objection.outcome(sheet, @upheld + [objection])
  live moves = match (@without, @with_it) {
    (:figures(before), :figures(after)) => some(comparison.compare(before, after))
    else => none
  }

  <h1>"Objection from {objection.objector().owner.name}"</h1>
  <Decision objection={objection}>
    <Findings objection={objection} others={others} moves={@moves}/>
  </Decision>
  <section class="stack preview">
    <hgroup>
      <h2>"What it does to everyone"</h2>
      <p>
        counted = @upheld.size.with_noun("other upheld objection", "other upheld objections")
        if @upheld.is_empty() {
          "This is against the provisional list, since no other objection has been upheld."
        } else if @moves is none {
          "This counts {counted}. You can decide it either way, but the final list has to have every share in range."
        } else {
          "Both columns count {counted}. The order of upholding makes no difference to the final list."
        }
      </p>
    </hgroup>
    if @without is :clashes(clashes) {
      <Clashes clashes={clashes}>"Without it, the others can't all stand on a final list."</Clashes>
    }
    match @with_it {
      :clashes(clashes) => <Clashes clashes={clashes}>
        "With it, they can't all stand on a final list."
      </Clashes>
      :figures(figures) => {
        <Impact
          comparison={@moves else comparison.compare(provisional_figures(sheet), figures)}
          labels={
            if @moves is none {
              ("Provisional", "With them all")
            } else {
              ("Without it", "With it")
            }
          }
          marked={objection.owner_ids()}
        />
      }
    }
  </section>
}

view Findings(objection: AnyObjection, others: List<AnyObjection>, moves: Comparison?) {
  live numbers = objection.numbers()
  live related = others.filter(it => it.numbers().any(number => @numbers.has(number)))

  if moves is some(moved) { <OwnEffects objection={objection} moves={moved}/> }
  if not @related.is_empty() { <Related objections={@related}/> }
}

view OwnEffects(objection: AnyObjection, moves: Comparison) {
  live numbers = objection.numbers()
  live owner_ids = Set.of(objection.owner_ids())

  for owner_id in @owner_ids key owner_id {
    own = moves.owner(owner_id)
    <div class="estimate stack">
      <strong>
        "What upholding it does for {if objection is :correction(_) { "its owner" } else { own.owner.name }}"
      </strong>
      <dl class="facts">
        for it in own.vessels if @numbers.has(it.vessel.number) key it.vessel.number {
          <MoveFact label={it.vessel.name} kg={it.kg}/>
        }
        <MoveFact label="All their vessels" kg={own.kg}/>
      </dl>
    </div>
  }
}

view Related(objections: List<AnyObjection>) {
  <div class="stack related">
    <strong>"Other objections about the same vessels"</strong>
    <ul class="list">
      for objection in objections key objection.id() {
        <li>
          <a href={objection.review_link()}>{request_of(objection)}</a>
          <span class="end"><StatusBadge status={objection.status()}/></span>
        </li>
      }
    </ul>
  </div>
}

fn request_of(objection: AnyObjection) -> Text {
  match objection {
    :correction(it) => "A share of {wording.share(it.plea.share)} for {wording.vessel(it.vessel)}"
    :transfer(it) =>
      "{wording.share(it.amount)} from {wording.vessel(it.seller)} to {wording.vessel(it.buyer)}"
  }
}
