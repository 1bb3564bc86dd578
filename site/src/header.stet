import widgets/tabs
import ./commands
import ./desk
import ./subjects { Subject }

pub view Header() {
  <header>
    <h1>"The Pen That " <em>"Guesses Ahead"</em></h1>
    <tabs.Tabs
      id="sheets"
      aria-label="Sheets"
      items={Subject.all}
      selected={desk.subject}
      on.select={commands.run(:turn_to(value))}
    >
      view label(subject) { {subject.label} }
    </tabs.Tabs>
  </header>
}
