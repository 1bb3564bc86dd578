import icons { Icon }
import ./commands
import ./desk { Tool }
import ./resizing { Change }
import ./stroke { Color, Nib, Pen }

pub view Toolbar() {
  <div class="toolbar">
    <div role="group" aria-label="History">
      <Button label="Undo" disabled={not desk.current.can_undo()} on.click={commands.run(:undo)}>
        <Icon name={icons.undo_2}/>
      </Button>
      <Button label="Redo" disabled={not desk.current.can_redo()} on.click={commands.run(:redo)}>
        <Icon name={icons.redo_2}/>
      </Button>
    </div>
    <div class="sizes" role="group" aria-label="Size of the guesses">
      <SizeButton change={:smaller}><Icon name={icons.shrink}/></SizeButton>
      <span class.muted={not desk.has_offer} aria-live="polite">
        "{if desk.has_offer { desk.current.sheet.percent } else { 100 }}%"
      </span>
      <SizeButton change={:larger}><Icon name={icons.expand}/></SizeButton>
    </div>
    <div role="group" aria-label="Tool">
      <ToolButton tool={:pen} label="Pen"><Icon name={icons.pen_tool}/></ToolButton>
      <ToolButton tool={:eraser} label="Eraser"><Icon name={icons.eraser}/></ToolButton>
      <ToolButton tool={:hand} label="Move the sheet"><Icon name={icons.hand}/></ToolButton>
    </div>
    <div role="group" aria-label="Nib">
      for nib in Nib.all {
        <PenButton pen={Pen { ..desk.pen, nib }} label="{nib.label} nib">
          <svg class="nib" viewBox="0 0 240 240" aria-hidden="true">
            <path d="M25,150 C80,10 150,230 215,90" stroke-width={nib.width}/>
          </svg>
        </PenButton>
      }
    </div>
    <div role="group" aria-label="Ink">
      for color in Color.all {
        <PenButton pen={Pen { ..desk.pen, color }} label="{color.label} ink">
          <span class="swatch" style.background-color={color.css}></span>
        </PenButton>
      }
    </div>
  </div>
}

view SizeButton(change: Change, children: view()) {
  <Button
    label={change.label}
    disabled={not desk.current.can_resize(change)}
    on.click={commands.run(:resize(change))}
  >
    children()
  </Button>
}

view ToolButton(tool: Tool, label: Str, children: view()) {
  <Button label={label} aria-pressed={desk.tool == tool} on.click={commands.run(:pick(tool))}>
    children()
  </Button>
}

view PenButton(pen: Pen, label: Str, children: view()) {
  <Button label={label} aria-pressed={desk.pen == pen} on.click={desk.pick_pen(pen)}>
    children()
  </Button>
}

view Button(label: Str, children: view(), ...button) {
  <button class="ghost icon" aria-label={label} data-tip={label} data-tip-side="right" ...>
    children()
  </button>
}
