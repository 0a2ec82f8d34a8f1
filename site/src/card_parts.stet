// What the cards of both kinds of objection are made of.
import icons { Icon }
import widgets/dialog
import ../../src/objections { Verdict }
import ./wording

pub type Status = waiting | upheld | rejected | lapsed

pub fn status(verdict: Verdict?, is_live: Bool) -> Status {
  match verdict {
    none => if is_live { :waiting } else { :lapsed }
    some(:upheld) => :upheld
    some(:rejected) => :rejected
  }
}

pub view StatusBadge(status: Status) {
  match status {
    :waiting => <span class="badge warning">"Waiting"</span>
    :upheld => <span class="badge success">"Upheld"</span>
    :rejected => <span class="badge">"Rejected"</span>
    :lapsed => <span class="badge">"Lapsed"</span>
  }
}

pub view CardHeader(status: Status, children: view()) {
  <header class="row">
    <h3>children()</h3>
    <span class="end"><StatusBadge status={status}/></span>
  </header>
}

// What someone wrote for an owner. `verb` is what they did by it, such as "Lodged".
pub view Quoted(text: Str, verb: Str, by: Str, at: Moment, owner: Str) {
  <blockquote>{text}</blockquote>
  <p class="muted byline">
    "{verb} by {by}, {wording.moment(at)}"
    <span><Icon name={icons.lock}/>"Seen only by {owner} and the office"</span>
  </p>
}

// The office's decision, around each set of `Reasons` that this person may read.
pub view Decided(by: Str, at: Moment, children: view()) {
  <div class="stack ruling">
    children()
    <p class="muted byline">"Decided by {by}, {wording.moment(at)}"</p>
  </div>
}

pub view Reasons(heading: Str, text: Str) {
  <h4>{heading}</h4>
  <blockquote>{text}</blockquote>
}

pub view Reopened(at: Moment) {
  <p class="alert">"The office took back an earlier decision on {wording.moment(at)}."</p>
}

// For the owner of an objection that's waiting. `deleted` is what withdrawing it would delete.
pub view AmendOrWithdraw(name: Str, deleted: Str, is_open: Bool, on.amend, on.withdraw) {
  action withdraw() {
    skip if running

    is_sure = await dialog.confirm(
      "Withdraw {name}?",
      detail: if is_open {
        "{deleted} will be deleted."
      } else {
        "The deadline has passed, so you can't lodge it again."
      },
      accept: "Withdraw",
      is_destructive: true,
    )
    if is_sure { await on.withdraw() }
  }

  <div class="row">
    if is_open {
      <button aria-label="Amend {name}" on.click={on.amend()}>"Amend"</button>
    }
    <button class="ghost" aria-label="Withdraw {name}" on.click={withdraw()}>"Withdraw"</button>
  </div>
}
