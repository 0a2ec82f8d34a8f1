// What one objection, of either kind, would do to an owner who has a part in it.
import ../../share/allocation { Allocation }
import ./change { MoveFact }
import ./comparison
import ./wording

// This is given the provisional list and what one objection makes of it, so it gives away nothing
// of anyone else's. It has a row for each vessel in `numbers` that is this owner's.
pub view Estimate(before: Allocation, after: Allocation, owner_id: Text, numbers: List<Int>) {
  live own = comparison.compare(before, after).owner(owner_id)

  <div class="estimate stack" role="status">
    <strong>"If this were the only objection upheld"</strong>
    <dl class="facts">
      for it in @own.vessels if numbers.has(it.vessel.number) key it.vessel.number {
        <MoveFact label={it.vessel.name} kg={it.kg}/>
      }
      <MoveFact label="Your total" kg={@own.kg}/>
    </dl>
    if @own.is_capped {
      <p class="muted">"The cap would hold your total at {wording.kg(@own.kg.after)}."</p>
    }
  </div>
}
