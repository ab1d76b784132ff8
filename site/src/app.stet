import icons { Icon }
import widgets/dialog
import widgets/shortcuts
import widgets/tabs
import widgets/toasts
import ./forge/forge { Forge }
import ./forge/workshop
import ./game/game { Match }
import ./game/season
import ./parts/shield
import ./pit/sound { SoundButton }
import ./practice/practice { Practice }
import ./rack/naming { RenameDialog }
import ./rack/wall { Wall }
import ./rooms { Room }
import ./rulebook { Rulebook }

type Command = undo | redo | let_go

const forge_commands = [
  shortcuts.Command { id: Command.undo, label: "Undo a bend", keys: "mod+z" },
  shortcuts.Command { id: Command.redo, label: "Redo a bend", keys: "mod+shift+z" },
  shortcuts.Command { id: Command.let_go, label: "Give up a pull", keys: "escape" },
]

var listener = shortcuts.Listener()

fn hear_key(event: KeyEvent) {
  if rooms.current != :forge { return }
  match @listener.press(event, forge_commands) else return {
    :undo => workshop.undo()
    :redo => workshop.redo()
    :let_go => workshop.cancel_pull()
  }
}

// What fills the page. The Match room shows its rivals until there's a match, and then the pit.
data Scene { room: Room, has_match: Bool }

view Page() {
  var is_reading_rules = false

  <div class="page dark" on.keydown={hear_key(event)}>
    <header class="masthead">
      <h1><img src="/icon.svg" alt="" width="30" height="30"/>"Forge and Pitch"</h1>
      <tabs.Tabs
        id="rooms"
        aria-label="Rooms"
        items={Room.all}
        selected={rooms.current}
        on.select={rooms.enter(value)}
      >
        view label(room) { <RoomIcon room={room}/> {room.title} }
      </tabs.Tabs>
      <div class="extras">
        <button class="ghost" on.click={@is_reading_rules = true}>"Rules"</button>
        <SoundButton/>
      </div>
    </header>
    <shield.Screen scene={Scene { room: rooms.current, has_match: season.game is not none }}>
      <main>
        <tabs.Panel id="rooms">
          match rooms.current {
            :forge => <Forge/>
            :rack => <Wall/>
            :practice => <Practice/>
            :game => <Match/>
          }
        </tabs.Panel>
      </main>
      view dialogs() {
        if @is_reading_rules { <Rulebook on.close={@is_reading_rules = false}/> }
        <RenameDialog/>
        <dialog.ConfirmDialog/>
      }
    </shield.Screen>
    <toasts.ToastList/>
  </div>
}

view RoomIcon(room: Room) {
  match room {
    :forge => <Icon name={icons.anvil}/>
    :rack => <Icon name={icons.layout_grid}/>
    :practice => <Icon name={icons.target}/>
    :game => <Icon name={icons.trophy}/>
  }
}
