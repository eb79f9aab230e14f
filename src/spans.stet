// Stretches of time within one day.

// The seconds that have passed since the day began.
pub type Second = Size

// A span includes `from` and leaves out `to`. So at a handoff, the adult who leaves is gone in the
// same instant that the next one is there, and likewise for children.
pub data Span { from: Second, to: Second }

pub fn Span.has(self, at: Second) -> Bool { @from <= at < @to }

pub fn covers(spans: [Span], at: Second) -> Bool { spans.any(span => span.has(at)) }
