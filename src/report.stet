// Words the audit for the director.

import printf
import ./audit { Audit, Shortage }
import ./problems { RowLocation }
import ./room { Shortfall }
import ./spans { Span }
import ./triage { Stretch, Triaged }
import ./wall_clock { WallClock }

pub fn render(audit: Audit, clock: WallClock) -> Text {
  var lines = List<Text>()
  for shortage in audit.shortages {
    lines.append(shortage_lines(shortage, shortage.span, clock))
    lines.push("")
  }

  finish(lines, audit, none)
}

pub fn render_triage(audit: Audit, triaged: [Triaged], clock: WallClock) -> Text {
  var lines = List<Text>()
  for is_confirmed in [true, false] {
    for each in triaged {
      for stretch in each.stretches {
        if stretch.is_confirmed == is_confirmed {
          lines.append(stretch_lines(each.shortage, stretch, clock))
          lines.push("")
        }
      }
    }
  }

  lines.append(section("By room", room_lines(triaged)))
  lines.append(section("Check first", check_first_lines(triaged)))

  var totals = Totals {}
  for each in triaged { totals.add(each.stretches) }
  finish(lines, audit, totals)
}

// Adds the problems and the closing lines.
fn finish(take lines: List<Text>, audit: Audit, totals: Totals?) -> Text {
  lines.append(section("Problems in the records", audit.problems.map(each => each.describe())))
  lines.append(summary_lines(audit, totals))

  // A line break or a terminal escape would forge or hide a line, wherever it came from.
  lines.map(line => "{printf.replace_control_chars(line)}\n").join("")
}

fn section(heading: Str, items: [Text]) -> List<Text> {
  if items.is_empty() { return [] }

  var lines: List<Text> = [heading]
  for item in items { lines.push("  {item}") }
  lines + [""]
}

fn headline(shortage: Shortage, verdict: Str, span: Span, clock: WallClock) -> Text {
  when = "{clock.show_span(shortage.date, span)} ({length_text(seconds_in(span))})"
  "{shortage.date} {shortage.room.shown}: {verdict} {when}"
}

// Words the part of the shortage that's within `span`.
fn shortage_lines(shortage: Shortage, span: Span, clock: WallClock) -> List<Text> {
  var lines: List<Text> = [headline(shortage, "short", span, clock)]
  for interval in shortage.intervals {
    (from, to) = (max(interval.span.from, span.from), min(interval.span.to, span.to))
    if from >= to { continue }

    times = "{clock.show(shortage.date, from)}-{clock.show(shortage.date, to)}"
    lines.push("  {times}  {staffing_text(interval.shortfall)}; {ratio_text(interval.shortfall)}")
  }

  lines
}

fn stretch_lines(shortage: Shortage, stretch: Stretch, clock: WallClock) -> List<Text> {
  var lines: List<Text> = if stretch.is_confirmed {
    shortage_lines(shortage, stretch.span, clock)
  } else {
    [headline(shortage, "may be short", stretch.span, clock)]
  }

  rows = stretch.to_check.keys().sorted_by(row => row.order())
  if not rows.is_empty() {
    lines.push("  check {rows.map(row => row.describe()).join(", ")}")
  }

  lines
}

// In seconds.
type Totals { confirmed: Int = 0, in_doubt: Int = 0 }

fn Totals.add(edit self, stretches: [Stretch]) {
  for stretch in stretches {
    edit total = if stretch.is_confirmed { @confirmed } else { @in_doubt }
    total += seconds_in(stretch.span)
  }
}

fn Totals.describe(self) -> Text {
  "{length_text(@confirmed)} confirmed, {length_text(@in_doubt)} in doubt"
}

// The shortages are in order of date, so each room keeps the spelling of its earliest.
fn room_lines(triaged: [Triaged]) -> List<Text> {
  var rooms = Map<Text, (Text, Totals)>()
  for each in triaged {
    room = each.shortage.room
    rooms.get_or_insert(room.key, (room.shown, Totals {})).1.add(each.stretches)
  }

  rooms.keys().sorted().map(key => {
    (shown, totals) = rooms[key]
    "{shown}: {totals.describe()}"
  })
}

fn check_first_lines(triaged: [Triaged]) -> List<Text> {
  var in_doubt = Map<RowLocation, Int>()
  for each in triaged {
    for stretch in each.stretches {
      if stretch.is_confirmed { continue }
      for row, seconds in stretch.to_check { in_doubt.get_or_insert(row, 0) += seconds }
    }
  }

  in_doubt.entry_list()
    .sorted_by(entry => (-entry.value, entry.key.order()))
    .map(entry => "{entry.key.describe()}: {length_text(entry.value)} in doubt")
}

fn staffing_text(shortfall: Shortfall) -> Text {
  names = if shortfall.on_duty.is_empty() { "" } else { " ({shortfall.on_duty.join(", ")})" }
  "required {shortfall.required}, on duty {shortfall.on_duty.size}{names}"
}

fn ratio_text(shortfall: Shortfall) -> Text {
  children = shortfall.children.with_noun("child", "children")
  age = shortfall.youngest_age.map(known => known.months.with_noun("month", "months"))
    else "age unknown"
  "{children} at 1:{shortfall.children_per_adult}, set by {shortfall.youngest} ({age})"
}

fn summary_lines(audit: Audit, totals: Totals?) -> List<Text> {
  var lines = List<Text>()
  if audit.dates.first() is some(first) and audit.dates.last() is some(last) {
    range = if first == last { "{first}" } else { "{first} to {last}" }
    scope = if audit.only is some(only) { ", {only.room.shown} only" } else { "" }
    lines.push("Audited {audit.dates.size.with_noun("day", "days")} ({range}){scope}.")
  }

  if not audit.shortages.is_empty() {
    total = length_text(audit.shortages.sum(shortage => seconds_in(shortage.span)))
    lines.push("Found {audit.shortages.size.with_noun("shortage", "shortages")}, {total} in all.")
    if totals is some(parts) { lines.push("Of that: {parts.describe()}.") }
  } else if audit.problems.is_empty() {
    lines.push(match audit.only {
      some(only) => "{only.room.shown} was never short of adults."
      none => "No room was ever short of adults."
    })
  } else {
    lines.push("Found no shortages, but the records don't rule them out.")
  }

  if not audit.problems.is_empty() {
    problems = audit.problems.size.with_noun("problem", "problems")
    lines.push("Correct the {problems} in the records and audit again, as the result may change.")
  }

  if audit.only is some(only) and only.left_out > 0 {
    lines.push("Left out {only.left_out.with_noun("problem", "problems")} in other rooms.")
  }

  lines
}

fn seconds_in(span: Span) -> Int { span.to - span.from }

// Nothing is rounded, so a brief shortage never shows as 0 min.
fn length_text(seconds: Int) -> Text {
  if seconds == 0 { return "none" }

  parts = [(seconds / 3600, "h"), (seconds / 60 % 60, "min"), (seconds % 60, "s")]
  parts.filter(((count, _)) => count > 0).map(((count, unit)) => "{count} {unit}").join(" ")
}

expect length_text(0) == "none"
expect length_text(1) == "1 s"
expect length_text(3600) == "1 h"
expect length_text(90_061) == "25 h 1 min 1 s"
