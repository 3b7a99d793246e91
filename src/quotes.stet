// Quote marks, some of which are also used for feet and inches.
import ./tokens { Token }

pub fn is_mark(token: Token) -> Bool { token is :mark('"' | '“' | '”' | '\'' | '‘' | '’' | '«') }

// The position of the last token before another that isn't a quote mark, or -1 if there's none.
pub fn look_back(all: [Token], at: Int) -> Int {
  all[..at].find_last_where(token => not is_mark(token)) else -1
}
