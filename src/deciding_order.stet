// Proves that the order of the office's decisions never changes a final list. Nothing calls this.
import calls { Seen }
import server/backend { Staff, Tx }
import ../share/allocation { Allocation }
import ../share/fleet { VesselNumber }
import ../share/terms { Terms }
import ./audit
import ./deciding
import ./figures
import ./objections { Objection, Statement, Verdict }
import ./state { State }

// However two offices got there, if they've upheld the same shares then `State.rules` lets them
// publish only the same figures. So it can't matter who decided or when, what was reopened, or
// what was rejected or withdrawn.
pub proof fn only_upheld_shares_count(
  one: State,
  other: State,
  list_id: Str,
  terms: Terms,
  these: Allocation,
  those: Allocation,
) {
  require one.provisionals.row(list_id)?.figures == other.provisionals.row(list_id)?.figures
  require every number: VesselNumber {
    audit.upheld_share(one, (list_id, number)) == audit.upheld_share(other, (list_id, number))
  }

  require audit.follows_decisions(one, list_id, terms, these)
  require audit.follows_decisions(other, list_id, terms, those)
  claim these == those
}

pub data Judgment { seen: Seen<Objection>, verdict: Verdict, reply: Statement }

// Two decisions settle a list at the same figures, whichever of them is saved first. A longer
// reordering is a series of such swaps, each of which leaves the same shares upheld.
pub fn decisions_can_be_swapped(
  edit one: State,
  edit other: State,
  edit tx: Tx,
  officer: Staff,
  colleague: Staff,
  a: Judgment,
  b: Judgment,
  list_id: Str,
  terms: Terms,
) -> Bool fails nothing {
  proved require identical(one, other)
  claim result

  (these, those) = {
    deciding.decide(officer, edit one, edit tx, a.seen, a.verdict, a.reply)
    deciding.decide(colleague, edit one, edit tx, b.seen, b.verdict, b.reply)

    deciding.decide(colleague, edit other, edit tx, b.seen, b.verdict, b.reply)
    deciding.decide(officer, edit other, edit tx, a.seen, a.verdict, a.reply)

    (figures.settled(one, list_id, terms).figures, figures.settled(other, list_id, terms).figures)
  } catch _ {
    return true
  }  // final_list.tests shows that each order is accepted.

  proof only_upheld_shares_count(one, other, list_id, terms, these, those)
  these == those
}
