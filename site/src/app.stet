import ./journal
import ./rules/example
import ./views/stage { Stage }

view Page() {
  <div class="page">
    <header class="masthead">
      <h1>"A Life in Weeks"</h1>
      <p>"{example.name} has lived {journal.timeline.lived.with_noun("week", "weeks")}."</p>
    </header>
    <main><Stage/></main>
  </div>
}
