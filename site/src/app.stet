import widgets/tabs
import ./drawing/arrangement { Arrangement }
import ./journal
import ./rules/example
import ./rules/life { Theme }
import ./scene
import ./views/stage { Stage }

const arrangements =
  [Arrangement.calendar, :chapters] + Theme.all.map(theme => Arrangement.heaps(theme))

view Page() {
  <div class="page">
    <header class="masthead">
      <h1>"A Life in Weeks"</h1>
      <p>"{example.name} has lived {journal.timeline.lived.with_noun("week", "weeks")}."</p>
    </header>
    <main>
      <tabs.Tabs
        id="arrangements"
        aria-label="Arrange the weeks"
        items={arrangements}
        selected={scene.chosen}
        on.select={scene.rearrange(value)}
      >
        view label(choice) { {choice.label()} }
      </tabs.Tabs>
      <tabs.Panel id="arrangements"><Stage/></tabs.Panel>
    </main>
  </div>
}
