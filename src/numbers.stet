// Turns digits into English words.

table Word  | value: Int {
  zero      | 0
  one       | 1
  two       | 2
  three     | 3
  four      | 4
  five      | 5
  six       | 6
  seven     | 7
  eight     | 8
  nine      | 9
  ten       | 10
  eleven    | 11
  twelve    | 12
  thirteen  | 13
  fourteen  | 14
  fifteen   | 15
  sixteen   | 16
  seventeen | 17
  eighteen  | 18
  nineteen  | 19
  twenty    | 20
  thirty    | 30
  forty     | 40
  fifty     | 50
  sixty     | 60
  seventy   | 70
  eighty    | 80
  ninety    | 90
  hundred   | 100
  thousand  | 1000
  million   | 1_000_000
  billion   | 1_000_000_000
}

// The numbers that the words above can name.
type Whole = Int where 0 <= it < 1_000_000_000_000

// What a listener has added up: the finished thousands, millions and billions, and what came since.
spec data Tally { finished: Int, group: Int }

spec fn tally(words: [Word]) -> Tally {
  last = words.last() else return Tally { finished: 0, group: 0 }
  before = tally(words[..words.size - 1])
  match last {
    :hundred => Tally { finished: before.finished, group: before.group * 100 }
    :thousand => Tally { finished: before.finished + before.group * 1000, group: 0 }
    :million => Tally { finished: before.finished + before.group * 1_000_000, group: 0 }
    :billion => Tally { finished: before.finished + before.group * 1_000_000_000, group: 0 }
    else => Tally { finished: before.finished, group: before.group + last.value }
  }
}

fn below_twenty(n: Int) -> Word {
  require 0 <= n < 20
  claim result.value == n

  Word.all[n]
}

fn tens(n: Int) -> Word {
  require 2 <= n <= 9
  claim result.value == n * 10

  Word.all[18 + n]
}

fn add_group(edit words: List<Word>, n: Int) {
  require 0 <= n < 1000
  claim tally(words).finished == tally(old words).finished
  claim if tally(old words).group == 0 { tally(words).group == n }

  if n >= 100 {
    words.push(below_twenty(n / 100))
    words.push(:hundred)
  }

  var rest = n % 100
  if rest >= 20 {
    words.push(tens(rest / 10))
    rest %= 10
  }

  if rest > 0 { words.push(below_twenty(rest)) }
}

fn add_scaled(edit words: List<Word>, n: Int, scale: Word) {
  require 0 <= n < 1000, scale is :thousand | :million | :billion
  claim if tally(old words).group == 0 {
    tally(words).group == 0 and tally(words).finished == tally(old words).finished + n * scale.value
  }

  if n == 0 { return }
  add_group(edit words, n)
  words.push(scale)
}

fn cardinal(n: Whole) -> List<Word> {
  // Someone who adds up the words gets the number that was written.
  claim tally(result).finished + tally(result).group == n
  claim result.size > 0

  if n == 0 { return [:zero] }
  var words = List<Word>()
  add_scaled(edit words, n / 1_000_000_000, :billion)
  add_scaled(edit words, n / 1_000_000 % 1000, :million)
  add_scaled(edit words, n / 1000 % 1000, :thousand)
  add_group(edit words, n % 1000)
  words
}

fn each_digit(digits: [u8]) -> List<Word> {
  require digits.all(digit => digit.is_digit())
  claim result.size == digits.size
  claim every i in 0..digits.size { result[i].value == digits[i] - '0' }

  digits.map(digit => below_twenty(Int(digit - '0')))
}

// Names each digit in turn, as after a decimal point.
pub fn say_digits(digits: Str) -> List<Text> { each_digit(digits.bytes).map(word => "{word.name}") }

// Says a run of digits as one number. A code such as 007, or a number of more than twelve digits,
// is said digit by digit.
pub fn say_whole(digits: Str) -> List<Text> {
  if not digits.starts_with("0")
      and digits.parse_digits(10) is some(n)
      and Whole.of(n) is some(whole) {
    return cardinal(whole).map(word => "{word.name}")
  }

  say_digits(digits)
}

pub fn is_number_word(word: Str) -> Bool { Word.from_name(word) is not none }
