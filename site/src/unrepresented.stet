// The office's two warnings that nobody acts for an owner. Neither counts a representative who is
// disabled, but they differ on one who is still only invited.
import ../../share/fleet { Owner }
import ../../src/lists { Sheet }
import ../../src/owners

// Before a list is published. Someone who is only invited does count, since they can still accept.
pub view OwnersWhoCannotObject(sheet: Sheet) {
  live register = Server.owners.all()
  live on_list = Set.of(sheet.figures.holdings.map(holding => holding.owner.id))
  live count = (@register else []).count(owner => {
    @on_list.has(owner.id) and owner.representatives.all(contact => contact.is_disabled)
  })

  if @count > 0 {
    <p class="alert warning">
      <span>
        "Nobody can object for {@count.with_noun("owner", "owners")} on this list until you "
        <a href="/owners">"name a representative"</a>
        "."
      </span>
    </p>
  }
}

// In a transfer's review. Someone who is only invited doesn't count, since they may never have had
// the mail, as when the address was mistyped, and the seller's seven days run anyway.
pub view UnreachedSeller(owner: Owner) {
  live register = Server.owners.all()
  live record = (@register else []).first_where(it => it.id == owner.id)

  if @record is some(it)
      and it.representatives.all(contact => contact.is_disabled or contact.is_invited) {
    <p class="alert warning unrepresented">
      <span>
        "Nobody acts for {owner.name}, so write to them about this, or "
        <a href="/owners">"name a representative"</a>
        "."
        for contact in it.representatives if contact.is_invited {
          " The invitation to {contact.email} hasn't been accepted."
        }
      </span>
    </p>
  }
}
