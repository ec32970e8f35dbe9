const styles: Str = embed "../screens.css"

test "the page's code and its styles agree on which way a phone is held" {
  expect styles.contains("@custom-variant upright (@media {upright});")
  expect styles.contains("@custom-variant sideways (@media {sideways});")
}
