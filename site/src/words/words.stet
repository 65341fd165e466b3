// The built-in words. README.md says where the lists come from.

pub const shortest = 3
pub const longest = 8

const dictionary_text: Str = embed "dictionary.txt"
const everyday_text: Str = embed "everyday.txt"

// Every word that the game accepts, in alphabetical order.
pub const dictionary: List<Str> = dictionary_text.words().list()

// The words that most people know. Pars use only these. A hint falls back on the dictionary when
// they can't finish the survey.
pub const everyday: List<Str> = everyday_text.words().list()

pub fn is_word(text: Str) -> Bool {
  claim if result { dictionary.has(text) }

  dictionary.get(dictionary.partition_point(word => word < text)) == text
}
