// One from each category of marks, separators and others, and then the four ignorable letters.
const blanks = "\u{301}\u{903}\u{20dd}\u{a0}\u{2028}\u{2029}\u{7}\u{600}\u{e000}\u{ffff}"
  + "\u{115f}\u{1160}\u{3164}\u{ffa0}"

test "no run of blanks shows anything" {
  expect not shows_something("") and not shows_something(blanks)
}

test "one letter, number, punctuation mark or symbol of any category is enough" {
  for c in "Aaǅʰバ7Ⅷ½_-()«»?+$^🚌".chars { expect shows_something("{blanks}{c}{blanks}") }
}
