import widgets/shortcuts
import ./forge/forge { Forge }
import ./forge/workshop

type Command = undo | redo | let_go

const commands = [
  shortcuts.Command { id: Command.undo, label: "Undo a bend", keys: "mod+z" },
  shortcuts.Command { id: Command.redo, label: "Redo a bend", keys: "mod+shift+z" },
  shortcuts.Command { id: Command.let_go, label: "Give up a pull", keys: "escape" },
]

fn run(command: Command) {
  match command {
    :undo => workshop.undo()
    :redo => workshop.redo()
    :let_go => workshop.cancel_pull()
  }
}

view Page() {
  var listener = shortcuts.Listener()

  <div
    class="page dark"
    on.keydown={if @listener.press(event, commands) is some(command) { run(command) }}
  >
    <header class="masthead">
      <h1><img src="/icon.svg" alt="" width="30" height="30"/>"Forge and Pitch"</h1>
    </header>
    <main><Forge/></main>
  </div>
}
