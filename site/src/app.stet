import widgets/shortcuts
import widgets/tooltips
import ./commands
import ./notes { Noticed, Savings }
import ./paper { Paper }
import ./prompt { Prompt }
import ./toolbar { Toolbar }

view Page() {
  var listener = shortcuts.Listener()
  var shows_share = false

  <div
    class="studio"
    class.shows-share={@shows_share}
    on.keydown={if @listener.press(event, commands.with_keys) is some(id) { commands.run(id) }}
  >
    <header><h1>"The Pen That " <em>"Guesses Ahead"</em></h1></header>
    <Toolbar/>
    <main>
      <div class="easel"><Paper/></div>
      <Prompt/>
    </main>
    <aside>
      <Savings shows_share={edit @shows_share}/>
      <Noticed/>
    </aside>
    <tooltips.Tooltips/>
  </div>
}
