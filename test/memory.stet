// Fills the built server with each kind of large request. slow/memory.stet has the small ones.
import ./filling { delete_to_make_room, fill_with, fly_until_full }

fn main() {
  fly_until_full()
  delete_to_make_room()

  // Lists and tables are emptiest just past a power of two, so those sizes take the most per item.
  fill_with(:flights, 16_385)
  fill_with(:photographs, 4_097)
  fill_with(:points, 16_385)
  fill_with(:routes, 16_385)
  fill_with(:notes, 1)
  fill_with(:maps, 16_385)
  fill_with(:revisions, 16_385)
  fill_with(:parcels, 200)
}
