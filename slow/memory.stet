// Fills the built server with each kind of small request, which takes too long for the gate. Run it
// in an empty folder, with PROGRAM, PORT and URL set as for a script in test/.
import ../test/filling { fill_with }

fn main() {
  fill_with(:flights, 2_049)
  fill_with(:points, 1)
  fill_with(:maps, 1)
  fill_with(:revisions, 1)
  fill_with(:amendments, 1)
  fill_with(:replies, 1)
}
