// Floods a small server with renames, each with a retry key. These are apart from the other floods
// only to save time.
import ./helpers/floods { expect_room_after }

fn main() {
  expect_room_after("long names", :renames("x".repeat(200)))
  expect_room_after("quotation marks", :renames(`"`.repeat(200)))
  expect_room_after("short names", :renames("x"))
}
