// One list: where it stands, its totals, and its figures.
import ../../src/lists { Sheet }
import ./draft_actions { DraftActions }
import ./layout { Shell }
import ./wording { kg, percent }

view ListScreen(id: Text) at "/lists/{id}" in Shell {
  live sheet = await Server.lists.one(id)

  <title>{@sheet.terms.title()}</title>
  <header>
    <h1>{@sheet.terms.title()}</h1>
    <DraftActions sheet={@sheet}/>
  </header>
  <Totals sheet={@sheet}/>
}

view Totals(sheet: Sheet) {
  <dl class="stats totals">
    <div><dt>"Allowed catch"</dt><dd class="figure">{kg(sheet.terms.allowed_catch)}</dd></div>
    <div>
      <dt>"Cap on one owner"</dt>
      <dd class="figure">{kg(sheet.terms.cap_kg())}</dd>
      <dd>"{percent(sheet.terms.cap)} of the catch"</dd>
    </div>
  </dl>
}
