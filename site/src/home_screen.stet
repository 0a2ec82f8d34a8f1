// The first screen, which has every list that this person may read.
import ../../src/lists
import ./layout { Shell }

view HomeScreen() at "/" in Shell {
  live summaries = await Server.lists.all()

  <title>"Quota lists"</title>
  <header><h1>"Quota lists"</h1></header>
  if @summaries.is_empty() {
    <p class="empty">"No list has been published yet."</p>
  }
  <ul class="list">
    for summary in @summaries { <li>{summary.terms.title()}</li> }
  </ul>
}
