import widgets/shortcuts
import widgets/tooltips
import ./commands
import ./paper { Paper }
import ./prompt { Prompt }
import ./toolbar { Toolbar }

view Page() {
  var listener = shortcuts.Listener()

  <div
    class="studio"
    on.keydown={if @listener.press(event, commands.with_keys) is some(id) { commands.run(id) }}
  >
    <header><h1>"The Pen That " <em>"Guesses Ahead"</em></h1></header>
    <Toolbar/>
    <main>
      <div class="easel"><Paper/></div>
      <Prompt/>
    </main>
    <tooltips.Tooltips/>
  </div>
}
