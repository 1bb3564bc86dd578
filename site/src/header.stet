import icons { Icon }
import widgets/dialog
import widgets/shortcuts
import widgets/tabs
import ./commands
import ./desk
import ./subjects { Subject }

pub view Header() {
  var shows_help = false

  <header>
    <h1>"The Pen That " <em>"Guesses Ahead"</em></h1>
    <tabs.Tabs
      id="sheets"
      aria-label="Sheets"
      items={Subject.all}
      selected={desk.subject}
      on.select={commands.run(:turn_to(value))}
    >
      view label(subject) { {subject.label} }
    </tabs.Tabs>
    <div class="actions">
      <button
        class="ghost"
        aria-label="Clear"
        disabled={desk.is_untouched}
        on.click={commands.run(:clear)}
      >
        <Icon name={icons.trash_2}/><span class="wide-only">"Clear"</span>
      </button>
      <button class="ghost" aria-label="Download" on.click={commands.run(:download)}>
        <Icon name={icons.download}/><span class="wide-only">"Download"</span>
      </button>
      <button class="ghost" aria-label="Help" on.click={@shows_help = true}>
        <Icon name={icons.info}/><span class="wide-only">"Help"</span>
      </button>
    </div>
  </header>
  if @shows_help { <Help on.close={@shows_help = false}/> }
}

view Help(on.close) {
  <dialog.Dialog class="help" aria-label="Help" on.close={on.close()}>
    // With the focus here, help that's taller than the window opens at its top.
    <h2 tabindex="-1" autofocus>"How the pen works"</h2>
    <ol>
      <li>
        <b>"Draw a mark three times."</b>
        " The next dozen appear in pale ink, along any outline or row that you're beside. They stop at an outline that's in their way."
      </li>
      <li>
        <b>"Drag along the guesses"</b>
        " to accept them, or tap just one. If they're wrong, keep drawing, and the pen thinks again."
      </li>
      <li>
        <b>"Fill the area"</b>
        " once you've started a second row beside the first. Pale rows cover all the paper that can be reached from your last mark, up to 500 guesses at a time. They go round any outline, and you accept them in the same ways."
      </li>
      <li>
        <b>"Smaller and Larger"</b>
        " resize the guesses, from 50% to 150%. They're in the toolbar, on each side of the percentage. Outlines still stop the guesses, so some may go until they have room again."
      </li>
      <li><b>"Changed your mind?"</b> " One undo takes back the whole sweep."</li>
    </ol>
    <shortcuts.Sheet commands={commands.with_keys}/>
    <footer><button class="primary" on.click={on.close()}>"Back to drawing"</button></footer>
  </dialog.Dialog>
}
