// Helpers for the tests of several modules.

import zone { Zone }
import ./records { Files, Records }
import ./wall_clock { WallClock }

pub fn utc() -> WallClock { WallClock { zone: Zone.new_utc() } }

// What each file has below its headings. On 2027-01-05, Ava is 7 months old, and the others are
// over 2.
pub data Rows {
  ratios: Text = "0,2\n12,4\n",
  children: Text = "Ava,2026-06-01\nBen,2024-10-01\nCy,2024-09-01\n",
  attendance: Text = "",
  staff: Text = "",
  breaks: Text = "",
}

// The headings are typed out, so that the tests notice a change to the program's.
pub fn Rows.files(self) -> Files {
  Files {
    ratios: "from_months,children_per_adult\n{@ratios}",
    children: "child,born\n{@children}",
    attendance: "date,child,room,in,out\n{@attendance}",
    staff: "date,adult,room,in,out\n{@staff}",
    breaks: "date,adult,start,end\n{@breaks}",
  }
}

pub fn Rows.records(self) -> Records { Records.read(@files(), utc()) }

pub const ava_all_day = "2027-01-05,Ava,Red,08:00,16:00"

pub const usual_ratios = "0,4\n18,6\n36,10"
pub const jo_all_day = "2027-01-05,Jo,Infants,07:00,18:00"

// Five infants at 1:4, who need two adults from 08:00 to 17:00, and have Jo and Sam.
pub const five_infants = Rows {
  ratios: usual_ratios,
  children: "Ava,2026-06-01\nBen,2026-04-10\nCy,2026-03-02\nDee,2026-02-20\nEli,2026-01-15",
  attendance: """
    2027-01-05,Ava,Infants,08:00,17:00
    2027-01-05,Ben,Infants,08:00,17:00
    2027-01-05,Cy,Infants,08:00,17:00
    2027-01-05,Dee,Infants,08:00,17:00
    2027-01-05,Eli,Infants,08:00,17:00
    """,
  staff: "{jo_all_day}\n2027-01-05,Sam,Infants,07:00,18:00",
}

// Ava is there from 08:00 to 17:00, with Jo.
pub const one_infant = Rows {
  ratios: usual_ratios,
  children: "Ava,2026-06-01\nBen,2025-03-14",
  attendance: "2027-01-05,Ava,Infants,08:00,17:00",
  staff: jo_all_day,
}

// An infant with Jo and a toddler with Sam, from 08:00 to 17:00.
pub const two_rooms = Rows {
  ratios: usual_ratios,
  children: "Ava,2026-06-01\nBen,2025-03-14",
  attendance: "2027-01-05,Ava,Infants,08:00,17:00\n2027-01-05,Ben,Toddlers,08:00,17:00",
  staff: "2027-01-05,Jo,Infants,08:00,17:00\n2027-01-05,Sam,Toddlers,08:00,17:00",
}
