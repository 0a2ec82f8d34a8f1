// A transfer in full, as its two sides and the office see it.
import icons { Icon }
import ../../share/fleet { Owner, Transfer, Vessel }
import ../../src/transfers { TransferObjection, Writing }
import ./objection_card { Status, StatusBadge }
import ./wording

pub fn status_of_transfer(transfer: TransferObjection) -> Status {
  objection_card.status(transfer.ruling?.verdict, transfer.is_live)
}

// What upholding it would move.
pub fn moved_by(transfer: TransferObjection) -> Transfer {
  Transfer { buyer: transfer.buyer.number, seller: transfer.seller.number, amount: transfer.amount }
}

pub fn transfer_name(transfer: TransferObjection) -> Text {
  "the transfer from {transfer.seller.name} to {transfer.buyer.name}"
}

// Someone who acts for both owners is sent both sides' texts. With `owner_id`, this has only one's.
pub view TransferCard(transfer: TransferObjection, owner_id: Text? = none, children: view()) {
  live buyer = transfer.buyer
  live seller = transfer.seller
  live status = status_of_transfer(transfer)
  live has_buyers = owner_id is none or owner_id == @buyer.owner.id
  live has_sellers = owner_id is none or owner_id == @seller.owner.id

  <article class="card stack objection transfer">
    <header class="row">
      <h3>"{@buyer.name}: a transfer of {wording.share(transfer.amount)} from {@seller.name}"</h3>
      <span class="end"><StatusBadge status={@status}/></span>
    </header>
    <dl class="facts sides">
      <Side label="Seller" vessel={@seller}/>
      <Side label="Buyer" vessel={@buyer}/>
    </dl>
    if @has_buyers and transfer.grounds is some(grounds) {
      <Quoted writing={grounds} verb="Lodged" owner={@buyer.owner}/>
    }
    if transfer.wait_ends is some(end) {
      <div class="stack ruling hearing">
        <h4>
          match transfer.stance {
            some(:agreed) => "The seller agrees"
            some(:disputed) => "The seller disputes it"
            none => "The seller hasn't answered"
          }
        </h4>
        if transfer.stance is none and @status == :waiting {
          <p>"Without an answer, it can't be upheld before {wording.moment(end)}."</p>
        }
        if @has_sellers and transfer.answer is some(answer) {
          <Quoted writing={answer} verb="Answered" owner={@seller.owner}/>
        }
      </div>
    } else {
      <p class="muted">"Both vessels have one owner, so there's no answer to wait for."</p>
    }
    if transfer.ruling is some(ruling) {
      <div class="stack ruling">
        if @has_buyers and ruling.to_buyer is some(reply) {
          <h4>"The office's reasons to {@buyer.owner.name}"</h4>
          <blockquote>{reply}</blockquote>
        }
        if @has_sellers and ruling.to_seller is some(reply) {
          <h4>"The office's reasons to {@seller.owner.name}"</h4>
          <blockquote>{reply}</blockquote>
        }
        <p class="muted byline">"Decided by {ruling.by}, {wording.moment(ruling.at)}"</p>
      </div>
    } else if transfer.reopened_at is some(at) {
      <p class="alert">"The office took back an earlier decision on {wording.moment(at)}."</p>
    }
    children()
  </article>
}

view Side(label: Str, vessel: Vessel) {
  <div><dt>{label}</dt><dd>{wording.vessel_and_owner(vessel)}</dd></div>
}

view Quoted(writing: Writing, verb: Str, owner: Owner) {
  <blockquote>{writing.text}</blockquote>
  <p class="muted byline">
    "{verb} by {writing.by}, {wording.moment(writing.at)}"
    <span><Icon name={icons.lock}/>"Seen only by {owner.name} and the office"</span>
  </p>
}
