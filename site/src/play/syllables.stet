// Splits a word into rough syllables. They set how long it takes to say, and shape its babble.
pub type Vowel = ah | eh | ee | oh | oo

// How a syllable begins: straight on its vowel, or with a sound like "s", "t" or "m".
pub type Onset = open | hiss | click | hum

pub data Syllable { onset: Onset, vowel: Vowel }

table vowel_of(letter: u8) -> Vowel? {
  'a'        => :ah
  'e'        => :eh
  'i' or 'y' => :ee
  'o'        => :oh
  'u'        => :oo
  else       => none
}

table onset_of(letter: u8) -> Onset {
  's' or 'f' or 'h' or 'z' or 'x' or 'j' => :hiss
  't' or 'k' or 'p' or 'c' or 'd' or 'b' or 'g' => :click
  'm' or 'n' or 'l' or 'r' or 'w' or 'v' => :hum
  else                                   => :open
}

// The final "e" is silent in "cave" and "stole", but "rustle" ends in a syllable of its own.
fn has_silent_e(letters: [u8]) -> Bool {
  if letters.size >= 3 and letters.ends_with("le") {
    return vowel_of(letters[letters.size - 3]) is not none
  }

  letters.ends_with("e")
}

// Each run of vowels makes a syllable, apart from a silent final "e". There's always at least one.
pub fn syllables_of(word: Str) -> List<Syllable> {
  letters = word.lower_ascii().bytes.filter(letter => letter is 'a'..='z')
  var found = List<Syllable>(), before: u8 = ' '
  for i, letter in letters {
    is_silent = i == letters.size - 1 and not found.is_empty() and has_silent_e(letters)
    if vowel_of(letter) is some(vowel) and vowel_of(before) is none and not is_silent {
      found.push(Syllable { onset: onset_of(before), vowel })
    }

    before = letter
  }

  if found.is_empty() { found.push(Syllable { onset: :hum, vowel: :ee }) }
  found
}

expect ["Abracadabra!", "cave,", "Rustle", "stole", "the", "Mr."].map(it => syllables_of(it).size)
  == [5, 1, 2, 1, 1, 1]

expect syllables_of("Sonic")
  == [Syllable { onset: :hiss, vowel: :oh }, Syllable { onset: :hum, vowel: :ee }]
