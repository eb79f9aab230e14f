import cli
import io
import printf
import system
import zone
import ./audit { Audit }
import ./one_room { is_left_out }
import ./records { Files, Records, Unusable }
import ./report
import ./sheets { Sheet }
import ./triage { triage }
import ./wall_clock { WallClock }

// Reports every stretch of time when a room of a child care center had too few adults.
//
// FOLDER holds five CSV files, which begin with these headings:
//   ratios.csv      from_months,children_per_adult
//   children.csv    child,born
//   attendance.csv  date,child,room,in,out
//   staff.csv       date,adult,room,in,out
//   breaks.csv      date,adult,start,end
//
// Write dates as 2027-01-31, and times as 16:30, 16:30:15 or 4:30 PM.
// Exits with 0 if all is well, 1 for a shortage, 2 if the audit couldn't be done,
// and 3 if it found no shortage but the records have problems.
data Options {
  folder: cli.File,
  triage: Bool,        // tell confirmed shortages from those in doubt, and list the rows to check
  room: cli.AnyText?,  // report on this room only
}

Options is cli.Cli { folder as "FOLDER", room as "--room NAME" }

type UnknownRoom { typed: Text }

const could_not_audit: u8 = 2

table exit_code(has_shortages: Bool, has_problems: Bool) -> u8 {
  false | false => 0
  true  | _     => 1
  false | true  => 3
}

fn read_files(folder: Path) -> Files {
  Files {
    ratios: read_sheet(folder, :ratios),
    children: read_sheet(folder, :children),
    attendance: read_sheet(folder, :attendance),
    staff: read_sheet(folder, :staff),
    breaks: read_sheet(folder, :breaks),
  }
}

fn read_sheet(folder: Path, sheet: Sheet) -> Text { io.read_text("{folder}/{sheet.file_name()}") }

fn run(folder: Path, wants_triage: Bool, typed_room: Text?) -> u8 {
  // Neither a shortage nor a problem in the records ever passes for an all-clear.
  claim if succeeds and typed_room is none {
    last Audit.of returned audit
      and (result == 0) == (audit.shortages.is_empty() and audit.problems.is_empty())
      and (result == 1) == not audit.shortages.is_empty()
  }

  // With one room, that goes for its shortages, and for the problems that bear on it.
  claim if succeeds and typed_room is some(typed) {
    last Records.read returned records
      and last Audit.of(records, _) returned whole
      and last Records.find_room(_, typed) returned some(room)
      and (result == 1) == whole.shortages.any(shortage => shortage.room.key == room.key)
      and (result == 0)
        == (result != 1 and whole.problems.all(each => is_left_out(each, records, room.key)))
  }

  // Neither report is given another room's shortage to show or count.
  claim before report.render(shown, _) {
    typed_room is none
      or last Records.find_room returned some(room)
        and every shortage in shown.shortages { shortage.room.key == room.key }
  }

  claim before report.render_triage(shown, triaged, _) {
    typed_room is none
      or last Records.find_room returned some(room)
        and (every shortage in shown.shortages { shortage.room.key == room.key })
        and every each in triaged { each.shortage.room.key == room.key }
  }

  clock = WallClock { zone: zone.local(system.time_zone()) }
  records = Records.read(read_files(folder), clock)
  var audit = Audit.of(records, clock)
  if typed_room is some(typed) {
    room = records.find_room(typed) else fail UnknownRoom { typed }
    audit = audit.for_room(room, records)
  }

  text = if wants_triage {
    report.render_triage(audit, triage(audit.shortages, records), clock)
  } else {
    report.render(audit, clock)
  }

  io.write_stdout(text)
  exit_code(not audit.shortages.is_empty(), not audit.problems.is_empty())
}

fn refuse(unusable: Unusable) -> u8 {
  for problem in unusable.problems {
    io.print_error(printf.replace_control_chars(problem.describe()))
  }

  io.report(could_not_audit, "ratio-audit: nothing was audited. Correct the above and try again")
}

fn refuse_room(typed: Str) -> u8 {
  message = "ratio-audit: no row of attendance.csv or staff.csv names the room \"{typed}\""
  io.report(could_not_audit, system.unquoted_line(message))
}

fn main() -> u8 {
  options = cli.read<Options>("ratio-audit", reject_repeats: true) catch e { return cli.report(e) }
  run(options.folder.path(), options.triage, options.room?.text()) catch e {
    match e {
      Unusable(unusable) => refuse(unusable)
      UnknownRoom(unknown) => refuse_room(unknown.typed)
      io.Error(cause) => io.report(could_not_audit, "ratio-audit: {cause}")
      zone.UnknownZone(cause) => io.report(could_not_audit, "ratio-audit: {cause}")
    }
  }
}
