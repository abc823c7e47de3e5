// Floods a small server with notes, and with adoptions. These are the worst that were found by
// hand. The floods of renames have a script of their own only to save time.
import ./helpers/floods { expect_room_after }
import ./helpers/program { longest_note }

fn main() {
  expect_room_after("long notes", :upgrades(longest_note), has_keys: false)
  expect_room_after("kept notes", :passes("x".repeat(1_100)))
  expect_room_after("control characters", :passes("\u{1}".repeat(270)))
  expect_room_after("adoptions", :adoptions(`"`.repeat(200)))
}
