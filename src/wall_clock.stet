// Converts between times as the center writes them and seconds since the day began. The two differ
// on the nights when the clocks change.

import time
import zone { LocalTime, Zone }
import ./spans { Second, Span }

pub data WallClock { zone: Zone }

// Each message follows the text that couldn't be read.
pub table TimeError | message: Str {
  malformed         | "isn't a time such as 07:45, 16:30:15 or 4:30 PM"
  needs_am_or_pm    | "could be morning or afternoon, so it needs AM or PM"
  may_be_midday     | "could be meant for midday, so it needs PM or the 24-hour clock"
  skipped           | "was skipped when the clocks went forward"
  repeated          | "came twice when the clocks went back, so it needs a zone, as in 01:30 EST"
  after_midnight    | "came after the next day had begun, as the clocks went back past midnight"
  wrong_zone        | "ends with something other than AM, PM or the zone that was in use"
}

pub fn WallClock.day_end(self, date: time.Date) -> Second {
  next = date.plus_days(1) else return 24h.seconds()  // The calendar's last day has no next.
  (@zone.start_of_day(next) - @zone.start_of_day(date)).seconds()
}

// Reads H:MM or H:MM:SS, which AM or PM and then the zone's abbreviation may follow. 24:00 is the
// end of the day. A fraction of a second is refused, since rounding it could hide a shortage.
pub fn WallClock.read(self, date: time.Date, text: Str) -> Second {
  // A later time would be left out of the replay.
  claim if succeeds { result <= @day_end(date) }

  if text == "24:00" or text == "24:00:00" { return @day_end(date) }

  (time_of_day, abbreviation) = parse(text.upper_ascii())
  var moments: List<Moment> = match @zone.to_moment(LocalTime { date, time: time_of_day }) {
    :unique(moment) => [moment]
    :ambiguous(first, second) => [first, second]
    // 00:00 goes on from the day before's 24:00, even if the clocks went forward just then.
    :skipped(_, _) if time_of_day.ms_since_midnight() == 0 => [@zone.start_of_day(date)]
    :skipped(_, _) => fail TimeError.skipped
  }

  if abbreviation is some(name) {
    moments.retain(moment => @zone.offset_at(moment).name.equals_no_case_ascii(name))
  }

  if moments.size > 1 { fail TimeError.repeated }
  moment = moments.first() else fail TimeError.wrong_zone
  at = (moment - @zone.start_of_day(date)).seconds()
  if at > @day_end(date) { fail TimeError.after_midnight }
  at
}

const clock_characters = ascii_set("0123456789:")

type Half = am | pm

table half_named(word: Str) -> Half? {
  "AM" or "A.M" or "A.M." => :am
  "PM" or "P.M" or "P.M." => :pm
  else                    => none
}

// Returns the time and the zone's abbreviation. `text` is in capitals.
fn parse(text: Str) -> (time.TimeOfDay, Text?) {
  digits_end = text.skip(0, clock_characters)
  (hour_digits, some(rest)) = text[..digits_end].cut(':') else fail TimeError.malformed
  number = hour_digits.to_int() else fail TimeError.malformed
  written = time.TimeOfDay.parse("{number.zero_pad(2)}:{rest}") else fail TimeError.malformed

  var words = text[digits_end..].words().list()
  half: Half? = if words.first() is some(word) { half_named(word) } else { none }
  if half is not none { _ = words.remove(0) }

  abbreviation: Text? = match words {
    [] => none
    // The .5 of 8:00:00.5 is a fraction of a second, and mustn't be reported as a wrong zone.
    [name] if not name.starts_with(".") => name
    else => fail TimeError.malformed
  }

  hour = hour_of_day(written.hour, hour_digits.size == 1, half)
  (time.TimeOfDay { ..written, hour }, abbreviation)
}

// Returns the hour on the 24-hour clock, unless what's written leaves it in doubt.
fn hour_of_day(written: time.Hour, has_one_digit: Bool, half: Half?) -> time.Hour {
  match (written, half) {
    // 1:00 is often written for the afternoon, where 01:00 isn't.
    (1..=5, none) if has_one_digit => fail TimeError.needs_am_or_pm
    // 12:00 AM is often written for noon, where 00:00 isn't.
    (12, some(:am)) => fail TimeError.may_be_midday
    (_, none) | (1..=11, some(:am)) | (12, some(:pm)) => written
    (1..=11, some(:pm)) => written + 12
    else => fail TimeError.malformed
  }
}

// Writes a time as `read` takes it, with the seconds and the zone only where they're needed.
pub fn WallClock.show(self, date: time.Date, at: Second) -> Text {
  if at == @day_end(date) { return "24:00" }

  moment = @zone.start_of_day(date) + Duration.from_seconds(at)
  local = @zone.to_local(moment)
  shown = @zone.format(if local.time.second == 0 { "%H:%M" } else { "%H:%M:%S" }, moment)
  if @zone.to_moment(local) is :ambiguous(_, _) {
    "{shown} {@zone.offset_at(moment).name}"
  } else {
    shown
  }
}

pub fn WallClock.show_span(self, date: time.Date, span: Span) -> Text {
  "from {@show(date, span.from)} to {@show(date, span.to)}"
}
