// An objection beside the form that decides it.
import calls
import widgets/dialog
import ../../src/deciding
import ../../src/objections { CorrectionObjection }
import ../../src/transfers { TransferObjection }
import ./any_objection { AnyObjection }
import ./correction_card { CorrectionCard }
import ./transfer_card { TransferCard }
import ./unrepresented { UnreachedSeller }

// What's between this view's tags goes above the form.
pub view Decision(objection: AnyObjection, children: view()) {
  match objection {
    :correction(it) => <CorrectionDecision correction={it}>children()</CorrectionDecision>
    :transfer(it) => <TransferDecision transfer={it}>children()</TransferDecision>
  }
}

view CorrectionDecision(correction: CorrectionObjection, children: view()) {
  live decision = calls.deciding_on(correction)
  live objection = AnyObjection.correction(correction)

  <Columns objection={@objection} parties="this owner">
    view card() {
      <CorrectionCard correction={correction}>
        if @objection.may_reopen() {
          <ReopenButton
            detail="Its reasons will be deleted, and the owner will see that the objection is waiting again."
            on.reopen={await Server.deciding.reopen(@decision.seen)}
          />
        }
      </CorrectionCard>
    }
    view findings() { children() }
    view verdict_form() {
      <form on.submit={await Server.deciding.decide(@decision.seen, form)}>
        <ReasonsField reader="the owner" name="reply"/>
        <VerdictButtons/>
      </form>
    }
  </Columns>
}

view TransferDecision(transfer: TransferObjection, children: view()) {
  live decision = calls.deciding_on(transfer)
  live objection = AnyObjection.transfer(transfer)

  <Columns objection={@objection} parties="the buyer or the seller">
    view card() {
      <TransferCard transfer={transfer}>
        if transfer.is_live { <UnreachedSeller owner={transfer.seller.owner}/> }
        if @objection.may_reopen() {
          <ReopenButton
            detail="Its reasons will be deleted, and it will be waiting again. A seller who hasn't answered gets another seven days."
            on.reopen={await Server.deciding.reopen_transfer(@decision.seen)}
          />
        }
      </TransferCard>
    }
    view findings() { children() }
    view verdict_form() {
      <form on.submit={await Server.deciding.decide_transfer(@decision.seen, form)}>
        <ReasonsField reader={transfer.buyer.owner.name} name="to_buyer"/>
        <fieldset name="to_seller">
          if transfer.seller.owner.id != transfer.buyer.owner.id {
            <ReasonsField reader={transfer.seller.owner.name} name="to_seller"/>
            <small class="muted">
              "Each owner reads only their own, and hasn't seen the other's text."
            </small>
          }
        </fieldset>
        <VerdictButtons/>
      </form>
    }
  </Columns>
}

// An officer who has acted for any of the `parties` is told so, in place of the form.
view Columns(
  objection: AnyObjection,
  parties: Str,
  card: view(),
  findings: view(),
  verdict_form: view(),
) {
  <div class="columns review">
    card()
    <div class="stack">
      findings()
      if objection.status() == :waiting {
        if objection.may_decide() {
          verdict_form()
        } else {
          <p class="alert">"You have acted for {parties}, so another officer has to decide."</p>
        }
      }
    </div>
  </div>
}

view ReasonsField(reader: Str, ...textarea) {
  <label>"Your reasons, for {reader}" <textarea class="statement" required ...></textarea></label>
}

view VerdictButtons() {
  <footer>
    <button class="primary" name="verdict" value="upheld">"Uphold"</button>
    <button name="verdict" value="rejected">"Reject"</button>
  </footer>
}

view ReopenButton(detail: Str, on.reopen) {
  action reopen() {
    skip if running

    if await dialog.confirm("Take this decision back?", detail: detail, accept: "Take it back") {
      await on.reopen()
    }
  }

  <div class="row"><button on.click={reopen()}>"Reopen"</button></div>
}
