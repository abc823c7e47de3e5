// Floods a small server with notes.
import ./flooding { expect_room_after, longest_note }

fn main() {
  expect_room_after("long notes", :upgrades(longest_note), has_keys: false)
}
