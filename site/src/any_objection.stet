// Objections of both kinds together, as the office works through them.
import ../../share/allocation { Allocation }
import ../../share/fleet { Clash, Correction, Transfer, Vessel }
import ../../src/lists { Sheet }
import ../../src/objections { CorrectionObjection }
import ../../src/transfers { TransferObjection }
import ./card_parts { Status }
import ./correction_card { status_of_correction }
import ./transfer_card { moved_by, status_of_transfer }

pub type AnyObjection = share(CorrectionObjection) | transfer(TransferObjection)

pub fn of_both_kinds(
  objections: [CorrectionObjection],
  transfers: [TransferObjection],
) -> List<AnyObjection> {
  all = objections.map(it => AnyObjection.share(it))
    + transfers.map(it => AnyObjection.transfer(it))
  all.sorted_by(it => it.numbers())
}

// The vessel that it was lodged for, and then any seller.
pub fn AnyObjection.vessels(self) -> List<Vessel> {
  match self {
    :share(it) => [it.vessel]
    :transfer(it) => [it.buyer, it.seller]
  }
}

pub fn AnyObjection.numbers(self) -> List<Int> { @vessels().map(vessel => Int(vessel.number)) }

pub fn AnyObjection.owner_ids(self) -> List<Text> { @vessels().map(vessel => vessel.owner.id) }

// No two on a list have the same.
pub fn AnyObjection.id(self) -> Text { @numbers().map(number => "{number}").join("/") }

pub fn AnyObjection.status(self) -> Status {
  match self {
    :share(it) => status_of_correction(it)
    :transfer(it) => status_of_transfer(it)
  }
}

pub fn AnyObjection.name(self) -> Text {
  match self {
    :share(it) => it.vessel.name
    :transfer(it) => transfer_card.transfer_name(it)
  }
}

pub fn AnyObjection.review_link(self) -> Href {
  match self {
    :share(it) => "/lists/{it.list_id}/objections/{it.vessel.number}"
    :transfer(it) => "/lists/{it.list_id}/transfers/{it.buyer.number}/{it.seller.number}"
  }
}

pub fn corrections_in(objections: [AnyObjection]) -> List<Correction> {
  objections.filter_map(objection => match objection {
    :share(it) => some(Correction { number: it.vessel.number, share: it.plea.share })
    :transfer(_) => none
  })
}

pub fn transfers_in(objections: [AnyObjection]) -> List<Transfer> {
  objections.filter_map(objection => match objection {
    :share(_) => none
    :transfer(it) => some(moved_by(it))
  })
}

pub type Outcome = figures(Allocation) | clashes(List<Clash>)

// What the provisional list would come to with these upheld, and no others.
pub fn outcome(sheet: Sheet, objections: [AnyObjection]) -> Outcome {
  provisional = sheet.before_objections else sheet.figures
  (corrections, transfers) = (corrections_in(objections), transfers_in(objections))
  clashes = fleet.clashes(provisional.vessels(), corrections, transfers)
  if not clashes.is_empty() { return :clashes(clashes) }
  :figures(provisional.upholding(sheet.terms, corrections, transfers: transfers))
}

pub view Clashes(clashes: List<Clash>, children: view()) {
  <div class="alert warning stack clashes" role="status">
    <strong>children()</strong>
    <ul>
      for clash in clashes key clash.vessel.number { <li>{clash.sentence()}</li> }
    </ul>
  </div>
}
