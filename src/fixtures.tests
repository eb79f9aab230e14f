// Helpers for the tests of several modules.

import zone { Zone }
import ./records { Files }
import ./wall_clock { WallClock }

pub fn utc() -> WallClock { WallClock { zone: Zone.new_utc() } }

// Adds the headings to these rows. On 2027-01-05, Ava is 7 months old, and the others are over 2.
pub fn files_with(attendance: Str = "", staff: Str = "", breaks: Str = "") -> Files {
  Files {
    ratios: "from_months,children_per_adult\n0,2\n12,4\n",
    children: "child,born\nAva,2026-06-01\nBen,2024-10-01\nCy,2024-09-01\n",
    attendance: "date,child,room,in,out\n{attendance}",
    staff: "date,adult,room,in,out\n{staff}",
    breaks: "date,adult,start,end\n{breaks}",
  }
}
