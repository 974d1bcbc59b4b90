import random

test "the next keys are those that a full sort gives, in whatever order they came" {
  var keys = List.filled_by(each(0, 1, 127, 128, 129, 1000), number => "{number}").sorted()
  after: Text? = each(none, "0", "45x", "99")
  expected = keys.filter(key => key > (after else ""))

  var rng = random.new(1)
  match each(0..3) {
    0 => {}
    1 => keys.reverse()
    else => rng.shuffle(edit keys)
  }

  expect next_keys(Map.of(keys, key => (copy key, 0)), after) == expected.first_items(128)
}
