// The dialogs in which a buyer lodges a transfer and amends it, and a seller answers it.
import calls { Seen }
import editing { Draft }
import text_search
import widgets/combobox
import ../../share/allocation { Holding }
import ../../share/fleet { Amount, Owner, Transfer, Vessel }
import ../../src/lists { Sheet }
import ../../src/objections { Statement }
import ../../src/transfers { TransferObjection }
import ./comparison { provisional_figures }
import ./estimate { Estimate }
import ./layout { DialogButtons, Field, LongTextDialog }
import ./transfer_card { transfer_name }
import ./wording

// `buyer` and `seller` are the numbers of the vessels that were picked.
data TypedTransfer { buyer: Text?, seller: Text?, amount: Amount, grounds: Statement }

const options_shown = 8

pub view LodgeTransferDialog(sheet: Sheet, holding: Holding, on.close) {
  var draft = Draft<TypedTransfer>.blank()
  live vessels = sheet.figures.vessels().sorted_by(it => it.number)
  live buyer = @vessels.first_where(it => "{it.number}" == @draft.buyer.value())
  live seller = @vessels.first_where(it => "{it.number}" == @draft.seller.value())

  action lodge(typed: TypedTransfer) {
    skip if running

    (some(to), some(from)) = (@buyer, @seller) else fail calls.invalid("Choose both vessels.")
    transfer = Transfer { buyer: to.number, seller: from.number, amount: typed.amount }
    await Server.transfers.lodge(sheet.id, transfer, typed.grounds)
    await on.close()
  }

  <LongTextDialog label="Lodge a transfer" on.close={on.close()}>
    <h2>"Ask for a purchase of share to be recorded"</h2>
    <form edits={edit @draft} key={holding.owner.id} on.submit={lodge(form)}>
      <div class="pair">
        <label>
          "Your vessel, which bought"
          <select value={edit @draft.buyer} required autofocus>
            <option value="">"Choose a vessel…"</option>
            for quota in holding.quotas key quota.vessel.number {
              <option value="{quota.vessel.number}">{wording.vessel(quota.vessel)}</option>
            }
          </select>
        </label>
        <SellerField
          vessels={@vessels.filter(it => it.number != @buyer?.number)}
          number={edit @draft.seller}
        />
      </div>
      <Field
        label="The amount of share"
        hint={
          if @seller is some(it) {
            "{it.name}'s recorded share is {wording.share(it.share)}."
          } else {
            ""
          }
        }
        inputmode="decimal"
        value={edit @draft.amount}
        required
      />
      if @buyer is some(to) and @seller is some(from) and @draft.amount.value() is some(amount) {
        if fleet.refusal_of_amount(amount, to.share, from.share) is some(problem) {
          <p class="alert warning" role="status">{problem}</p>
        } else {
          <TransferEstimate
            sheet={sheet}
            buyer={to}
            seller={from}
            amount={amount}
            owner={holding.owner}
          />
        }
      }
      <GroundsField owner={holding.owner} grounds={edit @draft.grounds}/>
      <DialogButtons accept="Lodge transfer" on.cancel={on.close()}/>
    </form>
  </LongTextDialog>
}

view SellerField(vessels: List<Vessel>, edit number: Draft<Text?>) {
  var search = ""
  live matches = vessels
    .map(it => combobox.Option { value: "{it.number}", label: wording.vessel_and_owner(it) })
    .filter(it => text_search.contains(it.label, @search))

  <label class="seller">
    "The vessel that sold"
    <combobox.SelectField
      value={edit @number}
      options={@matches[..min(@matches.size, options_shown)]}
      placeholder="Its name, number or owner"
      required
      on.search={@search = value}
    />
  </label>
}

// What a transfer alone would do to the buyer or the seller. One that fits the recorded shares
// can't clash by itself.
pub view TransferEstimate(
  sheet: Sheet,
  buyer: Vessel,
  seller: Vessel,
  amount: Amount,
  owner: Owner,
) {
  live provisional = provisional_figures(sheet)
  live transfer = Transfer { buyer: buyer.number, seller: seller.number, amount }

  <Estimate
    before={@provisional}
    after={@provisional.upholding(sheet.terms, [], transfers: [@transfer])}
    owner_id={owner.id}
    numbers={[seller.number, buyer.number]}
  />
}

view GroundsField(owner: Owner, edit grounds: Draft<Statement>) {
  <div>
    <label>
      "Your grounds" <textarea class="statement" value={edit @grounds} required></textarea>
    </label>
    <small class="muted">
      "Only the office and those who act for {owner.name} can read this. The seller is shown the vessels and the amount, and if it's upheld, those are published."
    </small>
  </div>
}

pub view AmendTransferDialog(transfer: TransferObjection, grounds: Statement, on.close) {
  var draft = Draft.of(grounds)

  <LongTextDialog label="Amend the transfer" on.close={on.close()}>
    <h2>"Amend {transfer_name(transfer)}"</h2>
    <form
      edits={edit @draft}
      key="{transfer.buyer.number}/{transfer.seller.number}"
      on.submit={
        await Server.transfers.amend(
          transfer.list_id, transfer.buyer.number, transfer.seller.number, form,
        )
        await on.close()
      }
    >
      <p>"To change a vessel or the amount, withdraw it and lodge it again."</p>
      <GroundsField owner={transfer.buyer.owner} grounds={edit @draft}/>
      <DialogButtons accept="Save" on.cancel={on.close()}/>
    </form>
  </LongTextDialog>
}

pub view AnswerDialog(transfer: TransferObjection, seen: Seen<TransferObjection>, on.close) {
  <LongTextDialog label="Answer the transfer" on.close={on.close()}>
    <h2>"Answer {transfer_name(transfer)}"</h2>
    <form
      key="{transfer.buyer.number}/{transfer.seller.number}"
      on.submit={
        await Server.transfers.answer(seen, form)
        await on.close()
      }
    >
      <p>
        "It would take a share of {wording.share(transfer.amount)} from {transfer.seller.name}. Once you've answered, the office may decide at once, even if you dispute it."
      </p>
      <div>
        <label>
          "Your reasons"
          <textarea
            class="statement"
            name="reasons"
            value={transfer.answer?.text else ""}
            required
            autofocus
          ></textarea>
        </label>
        <small class="muted">
          "Only the office and those who act for {transfer.seller.owner.name} can read this. The buyer sees whether you agree."
        </small>
      </div>
      <footer>
        <button name="stance" value="agreed">"Agree"</button>
        <button name="stance" value="disputed">"Dispute"</button>
        <button type="button" class="ghost" on.click={on.close()}>"Cancel"</button>
      </footer>
    </form>
  </LongTextDialog>
}
