// The office's register of owners, and who may act for each.
import editing { Draft }
import fields
import locale
import extra/data_table { DataTable, column }
import widgets/dialog
import ../../src/owners { Contact, OwnerRecord }
import ../../src/representatives
import ./layout { Field, Shell }
import ./merge_dialog { MergeDialog }

data RegisterRow { id: Text, name: Text, representatives: Text }
RegisterRow is fields.Fields

view OwnersScreen() at "/owners" in Shell {
  live register = await Server.owners.all()
  var open_id: Text? = none
  var merging_id: Text? = none
  live rows = @register.map(owner => RegisterRow {
    id: owner.id,
    name: owner.name,
    representatives: locale.list(owner.representatives.map(contact => contact.name)),
  })

  live columns = [
    column("name", "Owner"),
    column("representatives", "Represented by", cell_class: "wrap"),
    data_table.actions_column("Manage", width: 112),
  ]
  live table = data_table.table(@rows, row => row.id, @columns, default_sort: "name")

  <title>"Owners"</title>
  <header>
    <hgroup>
      <h1>"Owners"</h1>
      <p>"Only the people whom you name here can object for an owner, or read their objections."</p>
    </hgroup>
  </header>
  <DataTable
    table={@table}
    label="Register of owners"
    empty="Owners are added here as you enter their vessels."
  >
    view cell(row, field) {
      match field {
        "name" => "{row.name}"
        "representatives" if row.representatives.is_empty() => <span class="muted">
          "Nobody yet"
        </span>
        "representatives" => "{row.representatives}"
        else => <button class="small" aria-label="Manage {row.name}" on.click={@open_id = row.id}>
          "Manage"
        </button>
      }
    }
  </DataTable>
  if @register.first_where(owner => owner.id == @open_id) is some(owner) {
    <OwnerSheet owner={owner} on.merge={@merging_id = @open_id.take()} on.close={@open_id = none}/>
  }
  if @merging_id is some(id) {
    <MergeDialog id={id} register={@register} on.close={@merging_id = none}/>
  }
}

view OwnerSheet(owner: OwnerRecord, on.merge, on.close) {
  <dialog.Sheet side={:right} aria-label={owner.name} on.close={on.close()}>
    <div class="stack owner-sheet">
      <header class="row">
        <h2>{owner.name}</h2>
        <button class="ghost end" on.click={on.close()}>"Close"</button>
      </header>
      <section class="stack">
        <h3>"Representatives"</h3>
        if owner.representatives.is_empty() {
          <p class="muted">"Nobody can object for this owner yet."</p>
        }
        <ul class="list">
          for contact in owner.representatives { <ContactRow owner={owner} contact={contact}/> }
        </ul>
        <NamingForm owner_id={owner.id}/>
      </section>
      <RenameForm owner={owner}/>
      <section class="stack">
        <p class="muted">"If this company is also entered under another name, it has two caps."</p>
        <button on.click={on.merge()}>"Merge into another owner"</button>
      </section>
      if not owner.is_on_a_list {
        <p class="muted">"This owner has no vessel on any list."</p>
        <button class="danger" on.click={await Server.owners.remove(owner.id)}>
          "Remove from the register"
        </button>
      }
    </div>
  </dialog.Sheet>
}

view ContactRow(owner: OwnerRecord, contact: Contact) {
  <li>
    <div>
      {contact.name}
      <small>
        {contact.email}
        if contact.is_disabled { ", disabled" } else if contact.is_invited { ", invited" }
      </small>
    </div>
    <button
      class="ghost small"
      aria-label="Remove {contact.name}"
      on.click={
        if await dialog.confirm(
          "Stop {contact.name} from acting for {owner.name}?",
          accept: "Remove",
          is_destructive: true,
        ) {
          await Server.representatives.remove(owner.id, contact.user_id)
        }
      }
    >
      "Remove"
    </button>
  </li>
}

view NamingForm(owner_id: Text) {
  <form
    class="card"
    on.submit={
      await Server.representatives.add(owner_id, form)
      form.reset()
    }
  >
    <Field label="Their name" name="name" required autocomplete="off"/>
    <Field
      label="Their email"
      hint="If they have no account, they're mailed an invitation."
      name="email"
      type="email"
      required
      autocomplete="off"
    />
    <button class="primary">"Add representative"</button>
  </form>
}

view RenameForm(owner: OwnerRecord) {
  var draft = Draft.of(owner.name)

  <form edits={edit @draft} key={owner.id} on.submit={await Server.owners.rename(owner.id, form)}>
    <Field
      label="Owner's name"
      hint="A list that's already published keeps the old one."
      value={edit @draft}
      required
    />
    <button>"Rename"</button>
  </form>
}
