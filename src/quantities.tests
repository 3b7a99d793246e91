import ./proofreading
import ./wording

test "the proofreader agrees on each spelling of each unit" {
  for spelling, _ in units {
    for text in ["1{spelling}", "2 {spelling}"] {
      expect proofreading.is_said_in_full(text, wording.terms(text, :quantity), :quantity)
    }
  }
}
