// A plan file as plain data, so that a test can say what's in its room, or what it changes there.
// Unlike the program's own types, these can hold what the program has to refuse.
import json { Json }
import ./plan_file
import ./room { Room }

pub data RoomFile is Json {
  slack_mm: Int = 0,
  stock_mm: List<Int> = [],
  trays: List<FileTray> = [],
  panels: List<FilePanel> = [],
}

pub data FileTray is Json { from: Text, to: Text, length_mm: Int }

pub data FilePanel is Json {
  name: Text,
  tray_point: Text = "A",
  drop_mm: Int = 0,
  ports: List<Text> = [],
  lit: List<Text> = [],
}

pub fn RoomFile.text(self) -> Text { json.encode(self) }

pub fn RoomFile.room(self) -> Room {
  plan_file.parse(@text()) catch e { panic("{e.reason}") }
}
