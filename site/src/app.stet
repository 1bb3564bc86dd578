import widgets/shortcuts
import widgets/tabs
import widgets/toasts
import widgets/tooltips
import ./commands { Command }
import ./desk
import ./drawing { Drawing }
import ./header { Header }
import ./notes { FingerSwitch, Noticed, Savings }
import ./paper { Paper }
import ./pointer { Held }
import ./prompt { Prompt }
import ./toolbar { Toolbar }

// Whatever is pressed, a guess can only be inked by these two functions, whose claims say when.
claim never uses Drawing.accept except [Command.apply_to, Held.finish]
claim never uses Command.apply_to except [commands.run]
claim never uses Held.finish except [pointer.lift]

// Ink that was taken back only returns by a command, or from what was saved.
claim never uses Drawing.undo except [Command.apply_to]
claim never uses Drawing.redo except [Command.apply_to]
claim never uses Drawing.new except [desk.opened]

view Page() {
  var listener = shortcuts.Listener()
  var shows_share = false

  <div
    class="studio"
    class.shows-share={@shows_share}
    on.keydown={
      if @listener.press(event, commands.with_keys) is some(id) { commands.run_by_key(id, event) }
    }
  >
    <Header/>
    <Toolbar/>
    <main>
      <tabs.Panel id="sheets" class="easel"><Paper key={desk.subject}/></tabs.Panel>
      <Prompt/>
    </main>
    <aside>
      <FingerSwitch/>
      <Savings shows_share={edit @shows_share}/>
      <Noticed/>
    </aside>
    <toasts.ToastList/>
    <tooltips.Tooltips/>
  </div>
}
