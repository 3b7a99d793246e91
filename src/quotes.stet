// Tells the marks of a quotation from those for feet and inches.
import ./tokens { Token, is_figure }

type Kind = single | double

table kind_of(token: Token) -> Kind? {
  :mark('\'' | '‘' | '’') => :single
  :mark('"' | '“' | '”')  => :double
  else                    => none
}

pub fn is_mark(token: Token) -> Bool { kind_of(token) is not none or token is :mark('«') }

// The position of the last token before another that isn't a quote mark, or -1 if there's none.
pub fn look_back(all: [Token], at: Int) -> Int {
  all[..at].find_last_where(token => not is_mark(token)) else -1
}

// Whether a token comes after a number, with no more than a space or a hyphen between them.
fn follows_number(all: [Token], at: Int) -> Bool {
  last = if all.get(at - 1) is some(:space | :mark('-')) { at - 2 } else { at - 1 }
  all.get(last) is some(token) and is_figure(token)
}

fn opens(all: [Token], at: Int) -> Bool {
  if all[at] is not :mark('"' | '\'') { return all[at] is :mark('“' | '‘') }
  start = look_back(all, at) + 1
  match all.get(start - 1) {
    some(before) if is_figure(before) => false
    none | some(:space) if not follows_number(all, start) => true
    // What follows is all that tells 6 "Jumbo" from 12 " pizza.
    else => all[at..].first_where(token => not is_mark(token)) is some(next)
      and (next is :word(_) or is_figure(next))
  }
}

// Whether a token is a mark that opens or closes a quotation.
pub fn is_quotation_mark(all: [Token], at: Int) -> Bool {
  kind = kind_of(all[at]) else return false
  opens(all, at)
    or (all[..at].find_last_where(token => kind_of(token) == kind) is some(last)
      and opens(all, last))
}

// Whether there's a quotation mark that could also be a unit, as in 6 "Jumbo" and "Pack of 6".
pub fn has_doubtful(all: [Token]) -> Bool {
  any at in 0..all.size {
    all[at] is :mark('"' | '”' | '\'' | '’')
      and follows_number(all, at)
      and is_quotation_mark(all, at)
  }
}
