// The commands that apply to the whole month.
import icons { Icon }
import widgets/shortcuts
import ../desk
import ./month_menu { MonthMenu }

pub type Command = undo | redo

pub const commands = [
  shortcuts.Command { id: Command.undo, label: "Undo", keys: "mod+z" },
  shortcuts.Command { id: Command.redo, label: "Redo", keys: "mod+shift+z" },
]

pub fn run(command: Command) {
  match command {
    :undo => desk.undo_change()
    :redo => desk.redo_change()
  }
}

pub view Toolbar() {
  <div class="toolbar">
    <button
      class="ghost icon"
      aria-label="Undo"
      data-tip="Undo"
      disabled={not desk.can_undo}
      on.click={run(:undo)}
    >
      <Icon name={icons.undo_2}/>
    </button>
    <button
      class="ghost icon"
      aria-label="Redo"
      data-tip="Redo"
      disabled={not desk.can_redo}
      on.click={run(:redo)}
    >
      <Icon name={icons.redo_2}/>
    </button>
    <MonthMenu/>
  </div>
}
