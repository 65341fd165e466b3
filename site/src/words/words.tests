expect is_word("aah") and is_word("methane") and is_word("lakes") and is_word("zygotic")
expect not is_word("") and not is_word("lak") and not is_word("zzzzzzzz") and not is_word("mph")

test "the dictionary is in order, with no word twice" {
  expect every at in 1..dictionary.size { dictionary[at - 1] < dictionary[at] }
}

test "every word is in small letters and of a length that can be played" {
  for word in dictionary {
    expect shortest <= word.size <= longest and word.bytes.all(letter => letter is 'a'..='z')
  }
}

test "every word in either list is accepted" {
  expect dictionary.filter(word => not is_word(word)) == []
  expect everyday.filter(word => not is_word(word)) == []
}
