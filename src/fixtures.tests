// Helpers for the tests of several modules.

import zone { Zone }
import ./records { Files, Records }
import ./wall_clock { WallClock }

pub fn utc() -> WallClock { WallClock { zone: Zone.new_utc() } }

// What each file has below its headings. On 2027-01-05, Ava is 7 months old, and the others are
// over 2.
pub data Rows {
  ratios: Text = "0,2\n12,4\n",
  children: Text = "Ava,2026-06-01\nBen,2024-10-01\nCy,2024-09-01\n",
  attendance: Text = "",
  staff: Text = "",
  breaks: Text = "",
}

// The headings are typed out, so that the tests notice a change to the program's.
pub fn Rows.files(self) -> Files {
  Files {
    ratios: "from_months,children_per_adult\n{@ratios}",
    children: "child,born\n{@children}",
    attendance: "date,child,room,in,out\n{@attendance}",
    staff: "date,adult,room,in,out\n{@staff}",
    breaks: "date,adult,start,end\n{@breaks}",
  }
}

pub fn Rows.records(self) -> Records { Records.read(@files(), utc()) }
