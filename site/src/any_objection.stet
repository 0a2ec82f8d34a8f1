// Objections of both kinds together, as the office works through them.
import ../../share/allocation { Allocation }
import ../../share/fleet { Clash, Correction, Transfer, Vessel }
import ../../src/lists { Sheet }
import ../../src/objections { CorrectionObjection }
import ../../src/transfers { Ends, TransferObjection }
import ./card_parts { Status }
import ./comparison { provisional_figures }
import ./correction_card { status_of_correction }
import ./transfer_card { moved_by, status_of_transfer }

pub type AnyObjection = correction(CorrectionObjection) | transfer(TransferObjection)

// Picks out one objection on a list, as the address of its review does.
pub type ObjectionKey = correction(number: Int) | transfer(Ends)

// Objections are listed in the order of these.
pub fn ObjectionKey.numbers(self) -> List<Int> {
  match self {
    :correction(number) => [number]
    :transfer(ends) => [ends.buyer, ends.seller]
  }
}

pub fn of_both_kinds(
  corrections: [CorrectionObjection],
  transfers: [TransferObjection],
) -> List<AnyObjection> {
  all = corrections.map(it => AnyObjection.correction(it))
    + transfers.map(it => AnyObjection.transfer(it))
  all.sorted_by(it => it.numbers())
}

pub fn AnyObjection.key(self) -> ObjectionKey {
  match self {
    :correction(it) => :correction(it.vessel.number)
    :transfer(it) => :transfer(Ends { buyer: it.buyer.number, seller: it.seller.number })
  }
}

pub fn AnyObjection.numbers(self) -> List<Int> { @key().numbers() }

// The vessel that it was lodged for.
pub fn AnyObjection.objector(self) -> Vessel {
  match self {
    :correction(it) => it.vessel
    :transfer(it) => it.buyer
  }
}

pub fn AnyObjection.owner_ids(self) -> List<Text> {
  match self {
    :correction(it) => [it.vessel.owner.id]
    :transfer(it) => [it.buyer.owner.id, it.seller.owner.id]
  }
}

// No two on a list have the same.
pub fn AnyObjection.id(self) -> Text { @numbers().map(number => "{number}").join("/") }

pub fn AnyObjection.status(self) -> Status {
  match self {
    :correction(it) => status_of_correction(it)
    :transfer(it) => status_of_transfer(it)
  }
}

// Whether this person is in the office, and has no part in it.
pub fn AnyObjection.may_decide(self) -> Bool {
  match self {
    :correction(it) => it.may_decide
    :transfer(it) => it.may_decide
  }
}

pub fn AnyObjection.may_reopen(self) -> Bool {
  @may_decide() and match self {
    :correction(it) => it.is_live and it.ruling is not none
    :transfer(it) => it.is_live and it.ruling is not none
  }
}

pub fn AnyObjection.name(self) -> Text {
  match self {
    :correction(it) => it.vessel.name
    :transfer(it) => transfer_card.transfer_name(it)
  }
}

pub fn AnyObjection.review_link(self) -> Href {
  match self {
    :correction(it) => "/lists/{it.list_id}/objections/{it.vessel.number}"
    :transfer(it) => "/lists/{it.list_id}/transfers/{it.buyer.number}/{it.seller.number}"
  }
}

pub fn corrections_in(objections: [AnyObjection]) -> List<Correction> {
  objections.filter_map(objection => match objection {
    :correction(it) => some(Correction { number: it.vessel.number, share: it.plea.share })
    :transfer(_) => none
  })
}

pub fn transfers_in(objections: [AnyObjection]) -> List<Transfer> {
  objections.filter_map(objection => match objection {
    :correction(_) => none
    :transfer(it) => some(moved_by(it))
  })
}

pub type Outcome = figures(Allocation) | clashes(List<Clash>)

// What the provisional list would come to with these upheld, and no others.
pub fn outcome(sheet: Sheet, objections: [AnyObjection]) -> Outcome {
  provisional = provisional_figures(sheet)
  (corrections, transfers) = (corrections_in(objections), transfers_in(objections))
  clashes = fleet.clashes(provisional.vessels(), corrections, transfers)
  if not clashes.is_empty() { return :clashes(clashes) }
  :figures(provisional.upholding(sheet.terms, corrections, transfers: transfers))
}

pub view Clashes(clashes: List<Clash>, children: view()) {
  <div class="alert warning stack clashes" role="status">
    <strong>children()</strong>
    <ul>
      for clash in clashes key clash.vessel.number { <li>{clash.sentence()}</li> }
    </ul>
  </div>
}
