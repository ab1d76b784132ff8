// Which part of the page is showing.
import ./forge/workshop
import ./pit/picked

pub table Room | title: Str {
  forge        | "Forge"
  rack         | "Rack"
  practice     | "Practice"
  game         | "Match"
}

pub var current = Room.forge

pub fn enter(room: Room) {
  // Once the anvil has gone, nothing would hear the pointer being let go.
  workshop.cancel_pull()
  if room == :forge { picked.back_to_anvil() }
  @current = room
}
