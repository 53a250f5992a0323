// Helpers that the tests share.
import ./minutes { Minute, Minutes, Span }

pub fn span(start: Minute, end: Minute) -> Span { Span { start, end } }

pub fn set(pairs: [(Minute, Minute)]) -> Minutes {
  Minutes.of(pairs.map(((start, end)) => span(start, end)))
}
