import random

fn first_places(count: Int) -> List<u8> { List.filled_by(count, place => u8(place)) }

// Whether the rows at these places give back the whole group.
fn is_restored(group: [List<u8>], kept: [u8]) -> Bool {
  rows_below(group.size, kept, kept.map(place => group[place]), group[0].size) == group
}

test "a column is the values of a polynomial" (a: u8, b: u8, c: u8) {
  group = first_places(255).map(x => List.filled(1, a ^ times(x, b ^ times(x, c))))
  expect is_restored(group, [0, 1, 2]) and is_restored(group, [254, 7, 100])
}

test "every choice of enough rows restores a small group" {
  var rng = random.new(1)
  size = each(1..=8)
  rows = List.filled_by(size, _ => List.filled_by(3, _ => u8(rng.below(256))))
  group = rows_below(8, first_places(size), rows, 3)
  expect group[..size] == rows
  for choice in 0..256 {
    kept = first_places(8).filter(place => (choice >> place) & 1 == 1)
    if kept.size >= size { expect is_restored(group, kept) }
  }
}

test "any rows restore a group of the largest size" (seed: u64) {
  var rng = random.new(seed)
  size = 1 + rng.below(255)
  rows = List.filled_by(size, _ => List.filled_by(2, _ => u8(rng.below(256))))
  var places = first_places(255)
  rng.shuffle(edit places)
  expect is_restored(rows_below(255, first_places(size), rows, 2), places[..size])
}
