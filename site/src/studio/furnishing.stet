// The room that the sofa is judged in, and the ways to change it.
import storage
import widgets/toasts
import ../rules/obstacle { Obstacle }
import ../rules/place { Place }
import ../rules/room as rooms { Room, RoomSize }
import ../studio

// The page saved this before a design had a room of its own, and now only reads it.
live earlier_size = storage.slot("room", RoomSize {})

pub live room = studio.current.room else Room.empty(@earlier_size.value)

pub fn resize_room(size: RoomSize) { rebuild_room(size, @room.obstacles) }

pub fn add_obstacle(obstacle: Obstacle) { rebuild_room(@room.size, @room.obstacles + [obstacle]) }

pub fn change_obstacle(at: Int, obstacle: Obstacle) {
  var obstacles = copy @room.obstacles
  obstacles[at] = obstacle
  rebuild_room(@room.size, obstacles)
}

pub fn remove_obstacle(at: Int) {
  rebuild_room(@room.size, @room.obstacles[..at].list() + @room.obstacles[at + 1..].list())
}

pub fn move_sofa(place: Place) { change_room(@room.with_place(place)) }

fn rebuild_room(size: RoomSize, obstacles: List<Obstacle>) {
  next = Room.of(size, obstacles, @room.place) catch flaw {
    toasts.show(flaw.reason(size, obstacles), kind: :warning)
    return
  }

  change_room(next)
}

// An entry that changes nothing doesn't give the design a room.
fn change_room(next: Room) {
  if next != @room { studio.change_to(studio.current.with_room(next)) }
}
