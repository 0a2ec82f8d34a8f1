// An objection beside the form that decides it. What's between each view's tags goes above the
// form.
import calls { Seen }
import widgets/dialog
import ../../share/fleet { Owner }
import ../../src/deciding
import ../../src/objections { CorrectionObjection }
import ../../src/owners
import ../../src/transfers { TransferObjection }
import ./correction_card { CorrectionCard, status_of_correction }
import ./transfer_card { TransferCard, status_of_transfer }

pub view ShareDecision(objection: CorrectionObjection, children: view()) {
  live decision = calls.deciding_on(objection)

  <div class="columns review">
    <CorrectionCard correction={objection}>
      if objection.ruling is not none and objection.may_decide and objection.is_live {
        <ReopenButton
          detail="Its reasons will be deleted, and the owner will see that the objection is waiting again."
          on.reopen={await Server.deciding.reopen(@decision.seen)}
        />
      }
    </CorrectionCard>
    <div class="stack">
      children()
      if status_of_correction(objection) == :waiting {
        if objection.may_decide {
          <form on.submit={await Server.deciding.decide(@decision.seen, form)}>
            <label>
              "Your reasons, for the owner"
              <textarea class="statement" name="reply" required></textarea>
            </label>
            <VerdictButtons/>
          </form>
        } else {
          <p class="alert">"You have acted for this owner, so another officer has to decide."</p>
        }
      }
    </div>
  </div>
}

pub view TransferDecision(transfer: TransferObjection, children: view()) {
  live decision = calls.deciding_on(transfer)
  live has_two_owners = transfer.buyer.owner.id != transfer.seller.owner.id

  <div class="columns review">
    <TransferCard transfer={transfer}>
      if transfer.is_live { <Unrepresented owner={transfer.seller.owner}/> }
      if transfer.ruling is not none and transfer.may_decide and transfer.is_live {
        <ReopenButton
          detail="Its reasons will be deleted, and it will be waiting again. A seller who hasn't answered gets another seven days."
          on.reopen={await Server.deciding.reopen_transfer(@decision.seen)}
        />
      }
    </TransferCard>
    <div class="stack">
      children()
      if status_of_transfer(transfer) == :waiting {
        if transfer.may_decide {
          <form on.submit={await Server.deciding.decide_transfer(@decision.seen, form)}>
            <label>
              "Your reasons, for {transfer.buyer.owner.name}"
              <textarea class="statement" name="to_buyer" required></textarea>
            </label>
            <fieldset name="to_seller">
              if @has_two_owners {
                <label>
                  "Your reasons, for {transfer.seller.owner.name}"
                  <textarea class="statement" name="to_seller" required></textarea>
                </label>
                <small class="muted">
                  "Each owner reads only their own, and hasn't seen the other's text."
                </small>
              }
            </fieldset>
            <VerdictButtons/>
          </form>
        } else {
          <p class="alert">
            "You have acted for the buyer or the seller, so another officer has to decide."
          </p>
        }
      }
    </div>
  </div>
}

// Someone who is still only invited may never have had the mail, as when the address was mistyped.
view Unrepresented(owner: Owner) {
  live register = Server.owners.all()
  live record = (@register else []).first_where(it => it.id == owner.id)

  if @record is some(it)
      and it.representatives.all(contact => contact.is_disabled or contact.is_invited) {
    <p class="alert warning unrepresented">
      <span>
        "Nobody acts for {owner.name}, so write to them about this, or "
        <a href="/owners">"name a representative"</a>
        "."
        for contact in it.representatives if contact.is_invited {
          " The invitation to {contact.email} hasn't been accepted."
        }
      </span>
    </p>
  }
}

view VerdictButtons() {
  <footer>
    <button class="primary" name="verdict" value="upheld">"Uphold"</button>
    <button name="verdict" value="rejected">"Reject"</button>
  </footer>
}

view ReopenButton(detail: Str, on.reopen) {
  action reopen() {
    skip if running

    if await dialog.confirm("Take this decision back?", detail: detail, accept: "Take it back") {
      await on.reopen()
    }
  }

  <div class="row"><button on.click={reopen()}>"Reopen"</button></div>
}
