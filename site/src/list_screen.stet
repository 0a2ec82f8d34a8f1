// One list: where it stands, its totals, and its figures.
import widgets/tabs
import ../../share/spelling
import ../../src/lists { Sheet }
import ../../src/objections
import ../../src/transfers
import ./any_objection
import ./docket { Docket }
import ./layout { Shell }
import ./list_actions { ListActions }
import ./movement { AllChanges }
import ./own_quota { OwnQuotas }
import ./owner_table { OwnerTable }
import ./progress { Progress, StageBadge }
import ./vessel_table { VesselTable }
import ./wording { kg, percent }

table Tab    | label: Str {
  own        | "Your quota"
  changes    | "What changed"
  owners     | "Owners"
  vessels    | "Vessels"
  objections | "Objections"
}

fn has_tab(sheet: Sheet, tab: Tab) -> Bool {
  match tab {
    :own => sheet.figures.holdings.any(it => sheet.own_owner_ids.has(it.owner.id))
    :changes => sheet.stage is :final
    :owners | :vessels => true
    :objections => sheet.may_manage and sheet.stage is not :draft
  }
}

view ListScreen(
  id: Text,
  edit tab: Tab? = none,
  edit owner: Text? = none,
) at "/lists/{id}" in Shell {
  live sheet = await Server.lists.one(id)
  live is_open = await Server.lists.takes_objections(id)
  live corrections = await Server.objections.all(id)
  live transfers = await Server.transfers.all(id, none)
  live offered = Tab.all.filter(it => has_tab(@sheet, it))
  live docket = any_objection.of_both_kinds(@corrections, @transfers)
  live waiting = @docket.count(it => it.status() == :waiting)
  live shown = @offered.first_where(it => it == @tab) else @offered[0]

  <title>{@sheet.terms.title()}</title>
  <header>
    <div class="row list-title">
      <h1>{@sheet.terms.title()}</h1><StageBadge stage={@sheet.stage}/>
    </div>
    if @sheet.may_manage {
      <ListActions sheet={@sheet} objections={@docket} is_open={@is_open}/>
    }
  </header>
  if @sheet.stage is :withdrawn(reason) {
    <p class="alert danger">
      "The office withdrew this list, and its figures don't apply. {reason}"
    </p>
  } else {
    <Progress sheet={@sheet} is_open={@is_open}/>
  }
  if not @sheet.look_alikes.is_empty() { <LookAlikes sets={@sheet.look_alikes}/> }
  <Totals sheet={@sheet}/>
  <tabs.Tabs
    id="figures"
    aria-label="Figures"
    items={@offered}
    selected={@shown}
    on.select={@tab = value}
  >
    view label(item) {
      {item.label}
      if item is :objections and @waiting > 0 {
        " " <span class="badge warning">"{@waiting} waiting"</span>
      }
    }
  </tabs.Tabs>
  <tabs.Panel id="figures" class="stack">
    match @shown {
      :own => <OwnQuotas
        sheet={@sheet}
        corrections={@corrections}
        transfers={@transfers}
        is_open={@is_open}
        chosen_id={edit @owner}
      />
      :changes => {
        if @sheet.before_objections is some(provisional) {
          <AllChanges sheet={@sheet} provisional={provisional}/>
        }
      }
      :objections => <Docket sheet={@sheet} objections={@docket}/>
      :owners => <OwnerTable sheet={@sheet}/>
      :vessels => <VesselTable sheet={@sheet}/>
    }
  </tabs.Panel>
}

view LookAlikes(sets: List<List<Text>>) {
  <div class="alert warning stack look-alikes" role="status">
    <strong>"This draft can't be published while owners who look alike each have a cap."</strong>
    <ul>
      for names in sets key names[0] { <li>{spelling.quote_all(names)}</li> }
    </ul>
    <p>"{spelling.look_alike_advice} " <a href="/owners">"Open the register of owners"</a></p>
  </div>
}

view Totals(sheet: Sheet) {
  live holdings = sheet.figures.holdings
  live vessel_count = @holdings.sum(holding => holding.quotas.size)

  <dl class="stats totals">
    <div><dt>"Allowed catch"</dt><dd class="figure">{kg(sheet.terms.allowed_catch)}</dd></div>
    <div>
      <dt>"Allocated"</dt>
      <dd class="figure">{kg(@holdings.sum(holding => holding.kg()))}</dd>
      <dd>
        "{@vessel_count.with_noun("vessel", "vessels")}, {@holdings.size.with_noun("owner", "owners")}"
      </dd>
    </div>
    <div>
      <dt>"Unassignable"</dt>
      <dd class="figure">{kg(sheet.figures.unassigned)}</dd>
      if sheet.figures.unassigned == 0 {
        <dd>"Nothing is left over"</dd>
      } else if @holdings.any(holding => holding.is_capped) {
        <dd class="warning">"Every shareholder is at the cap"</dd>
      } else {
        <dd class="warning">"No vessel has a share"</dd>
      }
    </div>
    <div>
      <dt>"Cap on one owner"</dt>
      <dd class="figure">{kg(sheet.terms.cap_kg())}</dd>
      <dd>"{percent(sheet.terms.cap)} of the catch"</dd>
    </div>
  </dl>
}
