// One list: where it stands, its totals, and its figures.
import ../../src/lists { Sheet }
import ./draft_actions { DraftActions }
import ./layout { Shell }
import ./vessel_table { VesselTable }
import ./wording { kg, percent }

view ListScreen(id: Text) at "/lists/{id}" in Shell {
  live sheet = await Server.lists.one(id)

  <title>{@sheet.terms.title()}</title>
  <header>
    <h1>{@sheet.terms.title()}</h1>
    <DraftActions sheet={@sheet}/>
  </header>
  <Totals sheet={@sheet}/>
  <VesselTable sheet={@sheet}/>
}

view Totals(sheet: Sheet) {
  live holdings = sheet.figures.holdings
  live vessel_count = @holdings.sum(holding => holding.quotas.size)

  <dl class="stats totals">
    <div><dt>"Allowed catch"</dt><dd class="figure">{kg(sheet.terms.allowed_catch)}</dd></div>
    <div>
      <dt>"Allocated"</dt>
      <dd class="figure">{kg(@holdings.sum(holding => holding.kg()))}</dd>
      <dd>
        "{@vessel_count.with_noun("vessel", "vessels")}, {@holdings.size.with_noun("owner", "owners")}"
      </dd>
    </div>
    <div>
      <dt>"Unassignable"</dt>
      <dd class="figure">{kg(sheet.figures.unassigned)}</dd>
      if sheet.figures.unassigned == 0 {
        <dd>"Nothing is left over"</dd>
      } else if @holdings.any(holding => holding.is_capped) {
        <dd class="warning">"Every shareholder is at the cap"</dd>
      } else {
        <dd class="warning">"No vessel has a share"</dd>
      }
    </div>
    <div>
      <dt>"Cap on one owner"</dt>
      <dd class="figure">{kg(sheet.terms.cap_kg())}</dd>
      <dd>"{percent(sheet.terms.cap)} of the catch"</dd>
    </div>
  </dl>
}
