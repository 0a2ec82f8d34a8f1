// A transfer in full, as its two sides and the office see it.
import ../../share/fleet { Transfer, Vessel }
import ../../src/transfers { TransferObjection }
import ./card_parts { CardHeader, Decided, Quoted, Reasons, Reopened, Status }
import ./wording

pub fn status_of_transfer(transfer: TransferObjection) -> Status {
  card_parts.status(transfer.ruling?.verdict, transfer.is_live)
}

// What upholding it would move.
pub fn moved_by(transfer: TransferObjection) -> Transfer {
  Transfer { buyer: transfer.buyer.number, seller: transfer.seller.number, amount: transfer.amount }
}

pub fn transfer_name(transfer: TransferObjection) -> Text {
  "the transfer from {transfer.seller.name} to {transfer.buyer.name}"
}

// Someone who acts for both owners is sent both sides' texts. With `owner_id`, this has only one's.
pub view TransferCard(transfer: TransferObjection, owner_id: Text? = none, children: view()) {
  live buyer = transfer.buyer
  live seller = transfer.seller
  live status = status_of_transfer(transfer)
  live has_buyers = owner_id is none or owner_id == @buyer.owner.id
  live has_sellers = owner_id is none or owner_id == @seller.owner.id

  <article class="card stack objection transfer">
    <CardHeader status={@status}>
      "{@buyer.name}: a transfer of {wording.share(transfer.amount)} from {@seller.name}"
    </CardHeader>
    <dl class="facts sides">
      <Side label="Seller" vessel={@seller}/>
      <Side label="Buyer" vessel={@buyer}/>
    </dl>
    if @has_buyers and transfer.grounds is some(it) {
      <Quoted text={it.text} verb="Lodged" by={it.by} at={it.at} owner={@buyer.owner.name}/>
    }
    if transfer.wait_ends is some(end) {
      <div class="stack ruling hearing">
        <h4>
          match transfer.stance {
            some(:agreed) => "The seller agrees"
            some(:disputed) => "The seller disputes it"
            none => "The seller hasn't answered"
          }
        </h4>
        if transfer.stance is none and @status == :waiting {
          <p>"Without an answer, it can't be upheld before {wording.moment(end)}."</p>
        }
        if @has_sellers and transfer.answer is some(it) {
          <Quoted text={it.text} verb="Answered" by={it.by} at={it.at} owner={@seller.owner.name}/>
        }
      </div>
    } else {
      <p class="muted">"Both vessels have one owner, so there's no answer to wait for."</p>
    }
    if transfer.ruling is some(ruling) {
      <Decided by={ruling.by} at={ruling.at}>
        if @has_buyers and ruling.to_buyer is some(reply) {
          <Reasons heading="The office's reasons to {@buyer.owner.name}" text={reply}/>
        }
        if @has_sellers and ruling.to_seller is some(reply) {
          <Reasons heading="The office's reasons to {@seller.owner.name}" text={reply}/>
        }
      </Decided>
    } else if transfer.reopened_at is some(at) {
      <Reopened at={at}/>
    }
    children()
  </article>
}

view Side(label: Str, vessel: Vessel) {
  <div><dt>{label}</dt><dd>{wording.vessel_and_owner(vessel)}</dd></div>
}
