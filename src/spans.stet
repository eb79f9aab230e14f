// Stretches of time within one day.

// The seconds that have passed since the day began.
pub type Second = Size

// A span includes `from` and leaves out `to`. So at a handoff, the adult who leaves is gone in the
// same instant that the next one is there, and likewise for children.
pub data Span { from: Second, to: Second }

pub fn Span.has(self, at: Second) -> Bool { @from <= at < @to }

pub fn covers(spans: [Span], at: Second) -> Bool { spans.any(span => span.has(at)) }

// Returns the first time after `from` at which a span begins or ends, or `limit` if that's sooner.
pub fn next_edge(spans: [Span], from: Second, limit: Second) -> Second {
  require from < limit
  claim from < result <= limit
  claim holds_steady(spans, from, result)

  var next = limit
  for span in spans {
    if span.from > from { next = min(next, span.from) }
    if span.to > from { next = min(next, span.to) }
  }

  next
}

// No span begins or ends strictly between the two times.
pub spec fn holds_steady(spans: [Span], from: Second, to: Second) -> Bool {
  every span in spans {
    (span.from <= from or to <= span.from) and (span.to <= from or to <= span.to)
  }
}
