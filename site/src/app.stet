import widgets/dialog
import widgets/tabs
import widgets/toasts
import ./journal
import ./scene
import ./views/masthead { Masthead }
import ./views/span_list { SpanList }
import ./views/stage { Stage }

view Page() {
  <div class="page">
    <Masthead/>
    <main>
      <tabs.Tabs
        id="arrangements"
        aria-label="Arrange the weeks"
        items={scene.choices}
        selected={scene.chosen}
        on.select={scene.rearrange(value)}
      >
        view label(choice) { {choice.label()} }
      </tabs.Tabs>
      <tabs.Panel id="arrangements"><Stage/></tabs.Panel>
    </main>
    <SpanList key={journal.is_example}/>
    <dialog.ConfirmDialog/>
    <toasts.ToastList/>
  </div>
}
