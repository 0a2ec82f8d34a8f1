// How the figures differ between two allocations of the same vessels.
import ../../share/allocation { Allocation }
import ../../share/fleet { Owner, Share, Vessel }
import ../../share/terms { Terms }
import ../../src/lists { Sheet }

pub data Move { before: Int, after: Int }

pub fn Move.change(self) -> Int { @after - @before }

// `vessel` has the share that it had before.
pub data VesselMove { vessel: Vessel, new_share: Share, kg: Move }

pub data OwnerMove {
  owner: Owner,
  kg: Move,
  was_capped: Bool,
  is_capped: Bool,
  vessels: List<VesselMove>,
}

pub data Comparison { owners: List<OwnerMove>, unassigned: Move }

// What objections are measured against, even once a list's own figures are the final ones.
pub fn provisional_figures(sheet: Sheet) -> read Allocation {
  sheet.before_objections else sheet.figures
}

// An objection only changes shares, so both have their owners and their vessels in the same order.
pub fn compare(before: Allocation, after: Allocation) -> Comparison {
  owners = List.filled_by(before.holdings.size, i => {
    (earlier, later) = (before.holdings[i], after.holdings[i])
    if earlier.owner.id != later.owner.id { panic("the owners are in another order") }
    vessels = List.filled_by(earlier.quotas.size, j => VesselMove {
      vessel: earlier.quotas[j].vessel,
      new_share: later.quotas[j].vessel.share,
      kg: Move { before: earlier.quotas[j].kg, after: later.quotas[j].kg },
    })

    OwnerMove {
      owner: earlier.owner,
      kg: Move { before: earlier.kg(), after: later.kg() },
      was_capped: earlier.is_capped,
      is_capped: later.is_capped,
      vessels,
    }
  })

  Comparison { owners, unassigned: Move { before: before.unassigned, after: after.unassigned } }
}

// Goes from the figures that there would be with no cap to the real ones.
pub fn cap_effect(terms: Terms, figures: Allocation) -> Comparison {
  compare(allocation.allocate(Terms { ..terms, cap: 100 }, figures.vessels()), figures)
}

pub fn Comparison.owner(self, id: Str) -> OwnerMove {
  @owners.first_where(it => it.owner.id == id) else panic("that owner isn't on the list")
}
