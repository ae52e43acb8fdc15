test "a note goes to the nearer key" {
  expect Keyboard.twelve.nearest_key(342) == 300 and Keyboard.twelve.gap(342) == 42
  expect Keyboard.twelve.nearest_key(351) == 400 and Keyboard.twelve.gap(351) == -49
  expect Keyboard.twenty_four.nearest_key(342) == 350 and Keyboard.twenty_four.gap(342) == -8
}

test "a tie goes to the lower key, on both sides of middle C" {
  expect Keyboard.twelve.nearest_key(350) == 300
  expect Keyboard.twelve.nearest_key(-150) == -200
  expect Keyboard.twelve.nearest_key(-149) == -100
  expect Keyboard.twenty_four.nearest_key(325) == 300
  expect Keyboard.twenty_four.nearest_key(-25) == -50
}
