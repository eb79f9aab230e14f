import tzdata

fn clock_in(name: Str) -> WallClock {
  WallClock { zone: tzdata.load(name) else panic("that's a zone") }
}

fn date(text: Str) -> time.Date { time.Date.parse(text) else panic("that's a date") }

fn read_in_new_york(day: Str, text: Str) -> Second {
  clock_in("America/New_York").read(date(day), text)
}

test "times on the 24-hour and the 12-hour clock" {
  (text, seconds) = each(
    ("00:00", 0),
    ("7:45", 27_900),
    ("16:30:15", 59_415),
    ("4:30:15 PM", 59_415),
    ("4:30pm", 59_400),
    ("00:30", 1800),
    ("0:30", 1800),
    ("12:30", 45_000),
    ("12:00 PM", 43_200),
    ("07:45 EST", 27_900),
    ("24:00", 86_400),
    ("24:00:00", 86_400),
  )

  expect read_in_new_york("2027-01-05", text) == seconds
}

test "anything else is refused, and never rounded" {
  text = each("", "8", "8:5", ":30", "8:60", "24:01", "13:00 PM", "0:30 AM", "-1:00", "8:00:00.5")
  expect read_in_new_york("2027-01-05", text) fails :malformed
  expect read_in_new_york("2027-01-05", "08:00 EDT") fails :wrong_zone
}

test "the night when the clocks go forward has 23 hours" {
  expect read_in_new_york("2027-03-14", "02:30") fails :skipped
  expect read_in_new_york("2027-03-14", "03:00") == 2 * 3600
  expect read_in_new_york("2027-03-14", "24:00") == 23 * 3600
}

test "the night when the clocks go back has 25, and a repeated time needs its zone" {
  expect read_in_new_york("2026-11-01", "01:30") fails :repeated
  expect read_in_new_york("2026-11-01", "01:30 EDT") == 5400
  expect read_in_new_york("2026-11-01", "1:30 am est") == 9000
  expect read_in_new_york("2026-11-01", "24:00") == 25 * 3600
}

test "a time that came after the next day had begun is refused" {
  // That night, the clocks went back from 00:01 to 23:01.
  clock = clock_in("America/St_Johns")
  expect clock.read(date("2010-11-06"), "23:30 NDT") == 23 * 3600 + 1800
  expect clock.read(date("2010-11-06"), "23:30 NST") fails :after_midnight
}

test "a time that's shown reads back the same" {
  clock = clock_in(each("America/New_York", "America/Santiago", "America/Havana"))
  day = date(each("2027-01-05", "2027-03-14", "2026-11-01", "2026-04-04", "2026-09-06"))
  for at in 0..=clock.day_end(day) by 450 { expect clock.read(day, clock.show(day, at)) == at }
}

test "whatever is read falls within its day" (day: time.Date, hour: time.Hour, rest: Text) {
  clock = clock_in(each("America/New_York", "Pacific/Apia"))
  at = clock.read(day, "{hour.zero_pad(each(1, 2))}:{each("00", rest)}") catch _ { return }
  expect at <= clock.day_end(day)
}

test "in every zone, a row from 00:00 begins just as the day before's 24:00 ends" {
  clock = clock_in(each(tzdata.names()))
  for offset in 0..366 {
    day = date("2026-01-01").plus_days(offset) else panic("that's a date")
    for text in ["00:00", "0:00:00"] {
      at = clock.read(day, text) catch reason {
        // Like any time that came twice, it then needs its zone.
        expect reason is :repeated and clock.day_end(day) > 24h.seconds()
        continue
      }

      expect at == 0
    }
  }
}

test "the rest of a skipped hour after midnight is still refused" {
  clock = clock_in("America/Santiago")
  expect clock.read(date("2026-09-06"), each("00:00:01", "00:30", "00:59:59")) fails :skipped
}

// People leave off AM and PM, and the records then hold nothing else to tell the two apart.
test "a time from 06:00 to 17:59 with no AM or PM is read as it was meant, or else refused" {
  (clock, day) = (clock_in("America/New_York"), date("2027-01-05"))
  ending = each("", ":00", " EST", ":00 est")
  for minutes in 6 * 60..18 * 60 {
    hour_on_dial = (minutes / 60 - 1) % 12 + 1
    text = "{hour_on_dial}:{(minutes % 60).zero_pad(2)}{ending}"
    at = clock.read(day, text) catch reason {
      expect minutes >= 13 * 60
      expect reason.message == "could be morning or afternoon, so it needs AM or PM"
      continue
    }

    expect at == minutes * 60
  }
}

test "any time but 12 AM is read as it was meant, if it has a two-digit hour, or AM or PM" {
  (clock, day) = (clock_in("America/New_York"), date("2027-01-05"))
  (seconds, zone_name) = (each("", ":00"), each("", " EST"))
  for minutes in 0..24 * 60 {
    (hour, rest) = (minutes / 60, "{(minutes % 60).zero_pad(2)}{seconds}")
    on_dial = "{(hour + 11) % 12 + 1}:{rest}"
    half = if hour < 12 { "AM" } else { "PM" }
    for text in ["{hour.zero_pad(2)}:{rest}", "{on_dial} {half}", "{on_dial}{half.lower_ascii()}"] {
      if hour == 0 and text.starts_with("12") {
        expect clock.read(day, "{text}{zone_name}") fails :may_be_midday
      } else {
        expect clock.read(day, "{text}{zone_name}") == minutes * 60
      }
    }
  }
}

test "a time that needs AM or PM is told so, even on a night when the clocks change" {
  day = each("2027-03-14", "2026-11-01")
  expect read_in_new_york(day, each("1:30", "1:30 EDT", "2:30")) fails :needs_am_or_pm
  expect read_in_new_york(day, each("1:60", "1:5", "1:00:00.5")) fails :malformed
}

// People aren't sure which half of the day 12 is in.
test "no time from 12:00 to 12:59:59 is read as night, whichever half it's given" {
  (gap, zone_name) = (each("", " "), each("", " EST"))
  half = each("", "AM", "am", "PM", "pm")
  (clock, day) = (clock_in("America/New_York"), date("2027-01-05"))
  for past in 0..3600 {
    seconds = if past % 60 == 0 { "" } else { ":{(past % 60).zero_pad(2)}" }
    text = "12:{(past / 60).zero_pad(2)}{seconds}{gap}{half}{zone_name}"
    at = clock.read(day, text) catch reason {
      expect half.upper_ascii() == "AM"
      expect reason.message == "could be meant for midday, so it needs PM or the 24-hour clock"
      continue
    }

    expect at == 12 * 3600 + past
  }
}

fn outcome(clock: WallClock, day: time.Date, text: Str) -> Text {
  at = clock.read(day, text) catch reason { return reason.name }
  "{at}"
}

test "a time with a.m. or p.m. is read or refused just as with AM or PM" {
  clock = clock_in("America/New_York")
  day = date(each("2027-01-05", "2027-03-14", "2026-11-01"))
  letter = each("a", "A", "p", "P")
  (dotted, plain) = ("{letter}.{each("m", "M", "m.", "M.")}", "{letter.upper_ascii()}M")
  for hour in 0..=13 {
    for digits in ["{hour}:30", "{hour}:30 ", "{hour.zero_pad(2)}:59:59 ", "{hour}:60 "] {
      for zone_name in ["", " EST", " edt"] {
        expect outcome(clock, day, "{digits}{dotted}{zone_name}")
          == outcome(clock, day, "{digits}{plain}{zone_name}")
      }
    }
  }
}
