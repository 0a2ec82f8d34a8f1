// Adds a whole fleet to a draft, from a spreadsheet or from another list.
import calls
import locale
import uploads
import widgets/toasts
import ../../share/fleet { Entry }
import ../../share/spelling { name_key }
import ../../src/lists
import ../../src/owners
import ../../src/vessels
import ./layout { LongTextDialog }
import ./pasted_rows
import ./wording

const problems_shown = 5

pub view ImportDialog(list_id: Text, on.close) {
  var text = ""
  live pasted = pasted_rows.read(@text)
  live count = @pasted.entries.size.with_noun("vessel", "vessels")

  action read_file(file: File) {
    restart if running

    @text = await Files.read_text(file)
      else fail calls.invalid("That file can't be read. Save it as CSV UTF-8, or paste its rows.")
  }

  <LongTextDialog label="Import vessels" on.close={on.close()}>
    <h2>"Import vessels"</h2>
    <form
      on.submit={
        await Server.vessels.add_all(list_id, @pasted.entries)
        toasts.show("Added {@count}.", kind: :success)
        await on.close()
      }
    >
      <div class="row sources">
        <OtherLists list_id={list_id} on.choose={@text = value}/>
        <uploads.FileButton
          accept=".csv,.tsv,.txt"
          on.files={for file in value { read_file(file) }}
        >
          "Open a CSV file"
        </uploads.FileButton>
      </div>
      <div>
        <label>
          "Rows from a spreadsheet"
          <textarea
            class="pasted"
            placeholder="1001, Ásdís, Alda hf., 2.75"
            wrap="off"
            autofocus
            value={edit @text}
          ></textarea>
        </label>
        <small class="muted">
          "Each row has a vessel's number, its name, its owner and its share."
        </small>
      </div>
      if not @pasted.problems.is_empty() {
        <ul class="alert danger problems">
          for i, problem in @pasted.problems if i < problems_shown key i { <li>{problem}</li> }
          if @pasted.problems.size > problems_shown {
            <li>"And {@pasted.problems.size - problems_shown} more."</li>
          }
        </ul>
      } else if not @pasted.entries.is_empty() {
        <Outline entries={@pasted.entries}/>
      }
      <footer>
        <button
          class="primary"
          disabled={@pasted.entries.is_empty() or not @pasted.problems.is_empty()}
        >
          "Add {@count}"
        </button>
        <button type="button" on.click={on.close()}>"Cancel"</button>
      </footer>
    </form>
  </LongTextDialog>
}

// Offers the vessels of another list, as rows that can be edited before they're added.
view OtherLists(list_id: Text, on.choose: Text) {
  live summaries = Server.lists.all()
  live others = (@summaries else []).filter(it => it.id != list_id)

  action copy_from(id: Text) {
    restart if running

    sheet = await Server.lists.one(id)
    register = await Server.owners.all()

    // A published list has its owners' names as they were then, and the import goes by name.
    names = Map.of(register, owner => (owner.id, owner.name))
    entries = sheet.figures.vessels()
      .map(it => Entry { ..it.entry(), owner: names.get(it.owner.id) else it.owner.name })
    await on.choose(pasted_rows.write(entries))
  }

  if not @others.is_empty() {
    <label>
      "Start from another list"
      <select value="" on.change={if not value.is_empty() { copy_from(value) }}>
        <option value="">"Choose a list…"</option>
        for other in @others {
          <option value={other.id}>
            "{other.terms.title()}{if other.stage is :withdrawn(_) { " (withdrawn)" } else { "" }}"
          </option>
        }
      </select>
    </label>
  }
}

// A misspelled owner would get a second cap, so this names the owners who would be added.
view Outline(entries: List<Entry>) {
  live known = Server.owners.names()

  <div class="alert stack outline" role="status">
    <p>"The shares add up to {wording.share(entries.sum(entry => entry.share))}."</p>
    if @known is some(names) {
      newcomers = new_owners(entries, names)
      if newcomers.is_empty() {
        <p>"Every owner is already in the register."</p>
      } else {
        <p>"New to the register, each with a cap of their own: {locale.list(newcomers)}"</p>
      }
    }
  </div>
}

fn new_owners(entries: [Entry], known: [Text]) -> List<Text> {
  var keys = Set.of(known.map(name => name_key(name))), found = List<Text>()
  for entry in entries {
    if keys.add(name_key(entry.owner)) { found.push(entry.owner) }
  }

  locale.sort_by(edit found, name => name)
  found
}
