// The rows near a row, whose bars show how its own should have gone by.

// How many rows on each side of a row it's compared with.
pub const reach = 3

// The item at `at`, and up to `distance` on each side of it.
pub fn around<T>(items: [T], at: Size, distance: Size) -> [T] {
  items[max(at - distance, 0)..min(at + distance + 1, items.size)]
}
