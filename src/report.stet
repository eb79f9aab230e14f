// Words the audit for the director.

import printf
import ./audit { Audit, Shortage }
import ./room { Shortfall }
import ./spans { Span }
import ./wall_clock { WallClock }

pub fn render(audit: Audit, clock: WallClock) -> Text {
  var lines = List<Text>()
  for shortage in audit.shortages {
    lines.append(shortage_lines(shortage, clock))
    lines.push("")
  }

  if not audit.problems.is_empty() {
    lines.push("Problems in the records")
    for problem in audit.problems { lines.push("  {problem.describe()}") }
    lines.push("")
  }

  lines.append(summary_lines(audit))

  // A line break or a terminal escape would forge or hide a line, wherever it came from.
  lines.map(line => "{printf.replace_control_chars(line)}\n").join("")
}

fn shortage_lines(shortage: Shortage, clock: WallClock) -> List<Text> {
  date = shortage.date
  when = "{clock.show_span(date, shortage.span)} ({length_text(seconds_in(shortage.span))})"
  var lines: List<Text> = ["{date} {shortage.room.shown}: short {when}"]
  for interval in shortage.intervals {
    times = "{clock.show(date, interval.span.from)}-{clock.show(date, interval.span.to)}"
    lines.push("  {times}  {staffing_text(interval.shortfall)}; {ratio_text(interval.shortfall)}")
  }

  lines
}

fn staffing_text(shortfall: Shortfall) -> Text {
  names = if shortfall.on_duty.is_empty() { "" } else { " ({shortfall.on_duty.join(", ")})" }
  "required {shortfall.required}, on duty {shortfall.on_duty.size}{names}"
}

fn ratio_text(shortfall: Shortfall) -> Text {
  children = shortfall.children.with_noun("child", "children")
  age = shortfall.youngest_age.map(known => known.months.with_noun("month", "months"))
    else "age unknown"
  "{children} at 1:{shortfall.children_per_adult}, set by {shortfall.youngest} ({age})"
}

fn summary_lines(audit: Audit) -> List<Text> {
  var lines = List<Text>()
  if audit.dates.first() is some(first) and audit.dates.last() is some(last) {
    range = if first == last { "{first}" } else { "{first} to {last}" }
    lines.push("Audited {audit.dates.size.with_noun("day", "days")} ({range}).")
  }

  if not audit.shortages.is_empty() {
    total = length_text(audit.shortages.sum(shortage => seconds_in(shortage.span)))
    lines.push("Found {audit.shortages.size.with_noun("shortage", "shortages")}, {total} in all.")
  } else if audit.problems.is_empty() {
    lines.push("No room was ever short of adults.")
  } else {
    lines.push("Found no shortages, but the records don't rule them out.")
  }

  if not audit.problems.is_empty() {
    problems = audit.problems.size.with_noun("problem", "problems")
    lines.push("Correct the {problems} in the records and audit again, as the result may change.")
  }

  lines
}

fn seconds_in(span: Span) -> Int { span.to - span.from }

// Nothing is rounded, so a brief shortage never shows as 0 min.
fn length_text(seconds: Int) -> Text {
  parts = [(seconds / 3600, "h"), (seconds / 60 % 60, "min"), (seconds % 60, "s")]
  parts.filter(((count, _)) => count > 0).map(((count, unit)) => "{count} {unit}").join(" ")
}

expect length_text(1) == "1 s"
expect length_text(3600) == "1 h"
expect length_text(90_061) == "25 h 1 min 1 s"
