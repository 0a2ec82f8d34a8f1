// The first screen, which has every list that this person may read.
import icons { Icon }
import locale
import ../../src/account
import ../../src/lists { Summary }
import ./layout { Shell }
import ./progress { StageBadge }
import ./terms_forms { NewListDialog }
import ./wording { kg, percent }

view HomeScreen() at "/" in Shell {
  live summaries = await Server.lists.all()
  live is_office = await Server.account.is_staff()
  live own_owners = await Server.lists.own_owners()
  var is_adding = false

  <title>"Quota lists"</title>
  <header>
    <hgroup>
      <h1>"Quota lists"</h1>
      <p>
        if not @own_owners.is_empty() {
          "You act for {locale.list(@own_owners)}"
        } else if @is_office {
          "Each divides one species' allowed catch for a fishing year."
        } else {
          "To see your own quota and to object, ask the office to name you as an owner's representative."
        }
      </p>
    </hgroup>
    if @is_office {
      <button class="primary" on.click={@is_adding = true}>
        <Icon name={icons.plus}/>"New list"
      </button>
    }
  </header>
  if @is_adding { <NewListDialog on.close={@is_adding = false}/> }
  if @summaries.is_empty() {
    <p class="empty">
      if @is_office {
        "There are no lists yet. Start one with a species and its allowed catch."
      } else {
        "No list has been published yet."
      }
    </p>
  }
  <ul class="list-cards">
    for summary in @summaries { <li><ListCard summary={summary}/></li> }
  </ul>
}

view ListCard(summary: Summary) {
  <a class="card stack" href="/lists/{summary.id}" aria-label={summary.terms.title()}>
    <div class="row">
      <h2>{summary.terms.title()}</h2>
      <span class="end"><StageBadge stage={summary.stage}/></span>
    </div>
    <dl class="facts">
      <div><dt>"Allowed catch"</dt><dd>{kg(summary.terms.allowed_catch)}</dd></div>
      <div><dt>"Cap on one owner"</dt><dd>{percent(summary.terms.cap)}</dd></div>
      if summary.stage is :provisional(deadline) {
        <div><dt>"Deadline to object"</dt><dd>{wording.moment(deadline)}</dd></div>
      }
      if summary.waiting_objections > 0 {
        <div>
          <dt>"Objections waiting"</dt><dd class="warning">"{summary.waiting_objections}"</dd>
        </div>
      }
      for i, total in summary.own_totals key i {
        <div class="own"><dt>{total.owner}</dt><dd>{kg(total.kg)}</dd></div>
      }
    </dl>
  </a>
}
