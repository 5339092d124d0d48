// The kinds of slip that the senior team tells apart.
import json { Json }

pub table Slip    | label: Str {
  missing_unit    | "Missing unit"
  wrong_unit      | "Wrong unit"
  carried_forward | "Error carried forward"
  conversion      | "Unit conversion"
  arithmetic      | "Arithmetic"
  rounding        | "Rounding"
  wrong_value     | "Wrong value used"
  wrong_method    | "Wrong method"
  left_out        | "Step left out"
  loose_wording   | "Loose wording"
  misconception   | "Misconception"
  contradiction   | "Contradiction"
}

pub Slip is Json
