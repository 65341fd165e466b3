import ./fixtures { cat, cove }
import ./survey { Survey }

// The cove's first shore has one each of A, T, S, C, E and N.
fn typed(text: Str) -> Draft {
  var draft = Draft([])
  for letter in text.chars {
    draft.add(draft.slot_for(cove(), Survey(cove()).shore(), letter))
  }

  draft
}

expect typed("cat").word() == cat and typed("cat").letters_of_rain() == 3
expect typed("cart").word() is none and typed("cart").letters_of_rain() == 0
expect typed("cart").beginning() == [6, 0] and typed("cart").patches() == [6, 0, 1]

// The low byte of š is that of a.
expect typed("cšt").slots == [:filled(6), :missing('š'), :filled(1)]

test "a freed patch goes to the first missing letter like it, and to no other" {
  var draft = typed("ezete")
  draft.take_out(cove(), 0)
  expect draft.slots == [:missing('z'), :filled(9), :filled(1), :missing('e')]
  draft.take_out(cove(), 2)
  expect draft.slots == [:missing('z'), :filled(9), :missing('e')]
}
