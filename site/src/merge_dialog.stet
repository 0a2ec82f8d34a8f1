// Merging a duplicate owner into another, after a look at all that it would hand over.
import calls
import fields
import text_search
import extra/data_table { column }
import widgets/combobox
import widgets/dialog
import widgets/toasts
import ../../share/fleet { Name, Owner, Points }
import ../../src/merging { Duplicate, ListedVessel }
import ../../src/owners { OwnerRecord }
import ./wording

// This stays open if another officer merges the duplicate first, to say that it has gone.
pub view MergeDialog(id: Text, register: List<OwnerRecord>, on.close) {
  live preview = Server.merging.preview(id)

  <dialog.Dialog class="roomy" aria-label="Merge two owners" on.close={on.close()}>
    if @preview.failure is some(failure) {
      <h2>"Merge two owners"</h2>
      <p class="alert warning" role="status">{failure.message}</p>
      <footer><button on.click={on.close()}>"Close"</button></footer>
    } else if @preview is some(duplicate) {
      <h2>"Merge “{duplicate.name}” into another owner"</h2>
      <MergeForm
        duplicate={duplicate}
        others={register.filter(it => it.id != id)}
        on.close={on.close()}
      />
    }
  </dialog.Dialog>
}

view MergeForm(duplicate: Duplicate, others: List<OwnerRecord>, on.close) {
  live decision = calls.deciding_on(duplicate.version)

  fn merge(kept: Text) {
    await Server.merging.merge(@decision.seen, picked_owner(kept))
    toasts.show("The owners are merged.", kind: :success)
    await on.close()
  }

  // allow(unchecked-edit): the field starts empty, and the server checks both owners.
  <form class="merge" key={duplicate.version.id} on.submit={await merge(form)}>
    if duplicate.refusal is some(refusal) {
      <p class="alert warning" role="status">{refusal}</p>
      <p>"If the company's other name is only on drafts, merge that one into this instead."</p>
    } else {
      <KeptField others={others}/>
    }
    <h3>"Vessels of {duplicate.name}"</h3>
    <ListedVessels vessels={duplicate.vessels}/>
    <h3>"Representatives of {duplicate.name}"</h3>
    if duplicate.representatives.is_empty() { <p class="muted">"Nobody acts for this owner."</p> }
    <ul class="list">
      for contact in duplicate.representatives {
        <li><div>{contact.name}<small>{contact.email}</small></div></li>
      }
    </ul>
    if duplicate.refusal is none {
      <p>
        "These all go to the owner that you keep, whose objections the representatives can then read. “{duplicate.name}” leaves the register, and this can't be undone."
      </p>
    }
    <footer>
      <button class="danger" disabled={duplicate.refusal is not none}>"Merge"</button>
      <button type="button" on.click={on.close()}>"Cancel"</button>
    </footer>
  </form>
}

const options_shown = 8

// The field keeps a pick when its owner is renamed, so the value has the name that was picked too.
fn option_for(owner: OwnerRecord) -> combobox.Option {
  combobox.Option { value: "{owner.id} {owner.name}", label: owner.name }
}

fn picked_owner(value: Str) -> Owner {
  (id, name) = value.cut(' ')
  Owner { id, name: Name.of(name else "") else panic("the field only gives an option's value") }
}

// The shortest come first, or a name that's part of many others could never be picked.
fn options_matching(owners: [OwnerRecord], search: Str) -> List<combobox.Option> {
  matches = owners
    .filter(it => text_search.contains(it.name, search))
    .map(it => option_for(it))
    .sorted_by(it => it.label.size)
  matches[..min(matches.size, options_shown)]
}

view KeptField(others: List<OwnerRecord>) {
  // Typing a whole name picks its option. If these followed the register, that pick would pass to
  // whoever is given the name next.
  var options = options_matching(others, "")

  <label class="owner-to-keep">
    "The owner to keep"
    <combobox.SearchableSelect
      name="kept"
      options={@options}
      placeholder="Its name"
      required
      on.search={@options = options_matching(others, value)}
    />
  </label>
}

data ListedRow { id: Text, list: Text, number: Int, name: Text, share: Points }
ListedRow is fields.Fields

view ListedVessels(vessels: List<ListedVessel>) {
  live rows = vessels.map(it => ListedRow {
    id: "{it.list_id}/{it.number}",
    list: it.list,
    number: it.number,
    name: it.name,
    share: it.share,
  })

  live places = wording.places_for(@rows.map(row => row.share))
  live columns = [
    column("name", "Vessel"),
    column("number", "Number"),
    column("list", "List"),
    column("share", "Share"),
  ]
  live table = data_table.table(@rows, row => row.id, @columns)

  <data_table.Table
    table={@table}
    label="Vessels to merge"
    empty="This owner has no vessel on any list."
  >
    view cell(row, field) {
      match field {
        "number" => "{row.number}"
        "share" => "{wording.share(row.share, places: @places)}"
        else => "{@table.cell_text(row, field)}"
      }
    }
  </data_table.Table>
  if @table.page_count > 1 { <data_table.Footer table={@table}/> }
}
