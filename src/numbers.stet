// Turns digits into English words.

table Word  | value: Int {
  zero      | 0
  one       | 1
  two       | 2
  three     | 3
  four      | 4
  five      | 5
  six       | 6
  seven     | 7
  eight     | 8
  nine      | 9
  ten       | 10
  eleven    | 11
  twelve    | 12
  thirteen  | 13
  fourteen  | 14
  fifteen   | 15
  sixteen   | 16
  seventeen | 17
  eighteen  | 18
  nineteen  | 19
  twenty    | 20
  thirty    | 30
  forty     | 40
  fifty     | 50
  sixty     | 60
  seventy   | 70
  eighty    | 80
  ninety    | 90
  hundred   | 100
  thousand  | 1000
  million   | 1_000_000
  billion   | 1_000_000_000
}

// The numbers that the words above can name.
type Whole = Int where 0 <= it < 1_000_000_000_000

// What a listener has added up: the finished thousands, millions and billions, and what came since.
spec data Tally { finished: Int, group: Int }

spec fn tally(words: [Word]) -> Tally {
  last = words.last() else return Tally { finished: 0, group: 0 }
  before = tally(words[..words.size - 1])
  match last {
    :hundred => Tally { finished: before.finished, group: before.group * 100 }
    :thousand => Tally { finished: before.finished + before.group * 1000, group: 0 }
    :million => Tally { finished: before.finished + before.group * 1_000_000, group: 0 }
    :billion => Tally { finished: before.finished + before.group * 1_000_000_000, group: 0 }
    else => Tally { finished: before.finished, group: before.group + last.value }
  }
}

// Whether English lets a word come next, after words that add up as given.
spec fn may_follow(before: Tally, word: Word) -> Bool {
  match word {
    :zero => false
    :hundred => 1 <= before.group <= 9
    // Each scale needs a count, and is smaller than those before it.
    :thousand => before.group > 0 and before.finished % 1_000_000 == 0
    :million => before.group > 0 and before.finished % 1_000_000_000 == 0
    :billion => before.group > 0 and before.finished == 0
    // The others start a group or follow "hundred". One to nine may also follow twenty to ninety.
    else => before.group % 100 == 0
      or (word.value <= 9 and before.group % 100 >= 20 and before.group % 10 == 0)
  }
}

// True of "twenty five", but not of "five twenty" or "ten fifteen", which add up to the same.
spec fn is_grammatical(words: [Word]) -> Bool {
  last = words.last() else return true
  before = words[..words.size - 1]
  is_grammatical(before) and may_follow(tally(before), last)
}

spec fn is_english_for(words: [Word], n: Int) -> Bool {
  if n == 0 { return words == [:zero] }
  is_grammatical(words) and tally(words).finished + tally(words).group == n
}

// The grammar isn't so loose that words need only add up.
pub proof fn a_sum_is_not_enough() {
  claim not is_english_for([:five, :twenty], 25)
  claim not is_english_for([:ten, :five], 15)
  claim not is_english_for([:twenty, :eleven], 31)
  claim not is_english_for([:twenty, :zero], 20)
  claim not is_english_for([:fifteen, :hundred], 1500)
  claim not is_english_for([:one, :million, :thousand], 1_000_000)
  claim not is_english_for([:one, :thousand, :one, :thousand], 2000)
  claim not is_english_for([:one, :thousand, :one, :million], 1_001_000)
}

fn below_twenty(n: Int) -> Word {
  require 0 <= n < 20
  claim result.value == n

  Word.all[n]
}

fn tens(n: Int) -> Word {
  require 2 <= n <= 9
  claim result.value == n * 10

  Word.all[18 + n]
}

fn add_group(edit words: List<Word>, n: Int) {
  require 0 <= n < 1000
  claim tally(words).finished == tally(old words).finished
  claim if tally(old words).group == 0 { tally(words).group == n }
  claim if tally(old words).group == 0 and is_grammatical(old words) { is_grammatical(words) }

  if n >= 100 {
    words.push(below_twenty(n / 100))
    words.push(:hundred)
  }

  var rest = n % 100
  if rest >= 20 {
    words.push(tens(rest / 10))
    rest %= 10
  }

  if rest > 0 { words.push(below_twenty(rest)) }
}

fn add_scaled(edit words: List<Word>, n: Int, scale: Word) {
  require 0 <= n < 1000, scale is :thousand | :million | :billion
  claim if tally(old words).group == 0 {
    tally(words).group == 0 and tally(words).finished == tally(old words).finished + n * scale.value
  }

  claim if tally(old words).group == 0
      and is_grammatical(old words)
      and may_follow(Tally { ..tally(old words), group: 1 }, scale) {
    is_grammatical(words)
  }

  if n == 0 { return }
  add_group(edit words, n)
  words.push(scale)
}

fn cardinal(n: Whole) -> List<Word> {
  // Someone who adds up the words gets the number that was written.
  claim tally(result).finished + tally(result).group == n
  claim result.size > 0
  claim is_english_for(result, n)

  if n == 0 { return [:zero] }
  var words = List<Word>()
  add_scaled(edit words, n / 1_000_000_000, :billion)
  add_scaled(edit words, n / 1_000_000 % 1000, :million)
  add_scaled(edit words, n / 1000 % 1000, :thousand)
  add_group(edit words, n % 1000)
  words
}

fn each_digit(digits: [u8]) -> List<Word> {
  require digits.all(digit => digit.is_digit())
  claim result.size == digits.size
  claim every i in 0..digits.size { result[i].value == digits[i] - '0' }

  digits.map(digit => below_twenty(Int(digit - '0')))
}

// The number words that a listener recognizes.
spec fn recognized(said: [Text]) -> [Word] { said.filter_map(text => Word.from_name(text)) }

spec fn names_each(words: [Word], digits: [u8]) -> Bool {
  words.size == digits.size and every i in 0..digits.size { words[i].value == digits[i] - '0' }
}

fn names(words: [Word]) -> List<Text> {
  claim result.size == words.size and recognized(result) == words

  words.map(word => "{word.name}")
}

// Names each digit in turn, as after a decimal point.
pub fn say_digits(digits: Str) -> List<Text> {
  claim result.size == digits.size and names_each(recognized(result), digits.bytes)

  names(each_digit(digits.bytes))
}

// Says a run of digits as one number. A code such as 007, or a number of more than twelve digits,
// is said digit by digit.
pub fn say_whole(digits: Str) -> List<Text> {
  claim recognized(result).size == result.size
  claim if digits.get(0) != '0' and digits.parse_digits(10) is some(n) and n < 1_000_000_000_000 {
    is_english_for(recognized(result), n)
  } else {
    names_each(recognized(result), digits.bytes)
  }

  if not digits.starts_with("0")
      and digits.parse_digits(10) is some(n)
      and Whole.of(n) is some(whole) {
    return names(cardinal(whole))
  }

  say_digits(digits)
}

pub fn is_number_word(word: Str) -> Bool { Word.from_name(word) is not none }

pub fn is_scale(word: Str) -> Bool { Word.from_name(word) is some(known) and known.value >= 100 }

// Whether two words are heard as parts of one number, as "twenty one" are but not "seven eleven".
pub fn are_one_number(first: Str, second: Str) -> Bool {
  before = Word.from_name(first) else return false
  after = Word.from_name(second) else return false
  (before.value, after.value) is (20..=90, 1..=9) or max(before.value, after.value) >= 100
}
