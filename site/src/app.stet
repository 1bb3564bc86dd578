import widgets/shortcuts
import widgets/tabs
import widgets/toasts
import widgets/tooltips
import ./commands
import ./desk
import ./header { Header }
import ./notes { Noticed, Savings }
import ./paper { Paper }
import ./prompt { Prompt }
import ./toolbar { Toolbar }

view Page() {
  var listener = shortcuts.Listener()
  var shows_share = false

  <div
    class="studio"
    class.shows-share={@shows_share}
    on.keydown={if @listener.press(event, commands.with_keys) is some(id) { commands.run(id) }}
  >
    <Header/>
    <Toolbar/>
    <main>
      <tabs.Panel id="sheets" class="easel"><Paper key={desk.subject}/></tabs.Panel>
      <Prompt/>
    </main>
    <aside>
      <Savings shows_share={edit @shows_share}/>
      <Noticed/>
    </aside>
    <toasts.ToastList/>
    <tooltips.Tooltips/>
  </div>
}
