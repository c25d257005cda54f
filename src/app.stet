// The state of the screen, and what the technician can do to it.
import ./picker { Picker }
import ./room { Room }

pub data App {
  picker: Picker,
  // A position in the picker's offered ports, or 0 if there are none.
  selected: Size = 0,
}

pub fn App.new(take room: Room) -> App { App { picker: Picker.new(room) } }

pub fn App.search(edit self, typed: Str) {
  @picker.search(typed)
  @selected = 0
}
