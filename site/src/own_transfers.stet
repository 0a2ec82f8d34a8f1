// The transfers in which one owner buys or sells, for those who act for them.
import calls
import extra/data_table/pagination { Pagination }
import ../../share/allocation { Holding }
import ../../share/fleet { Owner }
import ../../src/lists { Sheet }
import ../../src/transfers { TransferObjection }
import ./card_parts { AmendOrWithdraw }
import ./transfer_card { TransferCard, status_of_transfer, transfer_name }
import ./transfer_forms { AmendTransferDialog, AnswerDialog, LodgeTransferDialog, TransferEstimate }

// Each of a seller's cards divides the whole catch again, and other owners choose how many they
// have.
const cards_per_page = 10

pub view OwnTransfers(
  sheet: Sheet,
  holding: Holding,
  transfers: List<TransferObjection>,
  is_open: Bool,
) {
  var is_lodging = false
  var page = 1
  live owner = holding.owner
  live own =
    transfers.filter(it => it.buyer.owner.id == @owner.id or it.seller.owner.id == @owner.id)
  live page_count = @own.size.ceil_div(cards_per_page)
  live shown_page = max(1, min(@page, @page_count))
  live shown =
    @own[(@shown_page - 1) * cards_per_page..min(@shown_page * cards_per_page, @own.size)]

  if is_open or not @own.is_empty() {
    <header class="row transfers-title">
      <h2>"Your transfers"</h2>
      if is_open {
        <button class="end" on.click={@is_lodging = true}>"Lodge a transfer"</button>
      }
    </header>
    if @own.is_empty() {
      <p class="muted">
        "If a purchase of share wasn't recorded, ask for it to be moved from the seller's vessel to yours."
      </p>
    }
  }
  for it in @shown key "{it.buyer.number}/{it.seller.number}" {
    if it.buyer.owner.id == @owner.id {
      <Purchase transfer={it} is_open={is_open}/>
    } else {
      <Sale sheet={sheet} transfer={it}/>
    }
  }
  if @page_count > 1 {
    <Pagination
      page={@shown_page}
      page_count={@page_count}
      label="Pages of transfers"
      on.change={@page = value}
    />
  }
  if @is_lodging {
    <LodgeTransferDialog sheet={sheet} holding={holding} on.close={@is_lodging = false}/>
  }
}

view Purchase(transfer: TransferObjection, is_open: Bool) {
  live decision = calls.deciding_on(transfer)
  var is_amending = false

  <TransferCard transfer={transfer} owner_id={transfer.buyer.owner.id}>
    if status_of_transfer(transfer) == :waiting {
      <AmendOrWithdraw
        name={transfer_name(transfer)}
        deleted="Its text and any answer"
        is_open={is_open}
        on.amend={@is_amending = true}
        on.withdraw={await Server.transfers.withdraw(@decision.seen)}
      />
    }
  </TransferCard>
  if @is_amending and transfer.grounds is some(grounds) {
    <AmendTransferDialog
      transfer={transfer}
      grounds={grounds.text}
      on.close={@is_amending = false}
    />
  }
}

view Sale(sheet: Sheet, transfer: TransferObjection) {
  live decision = calls.deciding_on(transfer)
  var is_answering = false

  <TransferCard transfer={transfer} owner_id={transfer.seller.owner.id}>
    <TransferEstimate
      sheet={sheet}
      buyer={transfer.buyer}
      seller={transfer.seller}
      amount={transfer.amount}
      owner={transfer.seller.owner}
    />
    if status_of_transfer(transfer) == :waiting {
      <div class="row">
        <button
          class.primary={transfer.stance is none}
          aria-label="Answer {transfer_name(transfer)}"
          on.click={@is_answering = true}
        >
          if transfer.stance is none { "Answer" } else { "Answer again" }
        </button>
      </div>
    }
  </TransferCard>
  if @is_answering {
    <AnswerDialog transfer={transfer} seen={@decision.seen} on.close={@is_answering = false}/>
  }
}
