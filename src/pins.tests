test "a PIN matches only what was chosen" (chosen: Text, typed: Text, salt: List<u8>) {
  pin = Pin(chosen, salt)
  expect pin.matches(typed) == (typed == chosen)
  expect not pin.matches("{chosen}0") and not pin.matches("0{chosen}")
}
