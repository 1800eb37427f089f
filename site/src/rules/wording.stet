// A collector's remarks as sentences.
import ./cut { heart_of_wing }
import ./remarks { Remark }
import ./shape { Point }

pub fn words_of(remark: Remark) -> Text {
  complaint = if remark.seen == remark.wanted {
    "the {remark.wanted} is the wrong shade"
  } else {
    "I see {remark.seen} where I want {remark.wanted}"
  }

  advice = match remark.fault {
    :out_of_line => "The wings rest at the wrong angle."
    :misshapen => "The shape is wrong, or out of place."
    :unexplained => "Get the angle right first."
    :off_color(change) => "It needs {change.in_words()}."
  }

  "{place_of(remark.spot)}, {complaint}. {advice}"
}

fn place_of(spot: Point) -> Str {
  place_name(third(spot.x - heart_of_wing.x), third(spot.y - heart_of_wing.y))
}

// Which third of the picture an offset from its center is in: -1, 0 or 1.
fn third(offset: F64) -> Int {
  if offset < -12.0 { -1 } else if offset > 12.0 { 1 } else { 0 }
}

table place_name(column: Int, row: Int) -> Str {
  -1 | -1 => "At the upper left"
  0  | -1 => "At the top"
  1  | -1 => "At the upper right"
  -1 | 0  => "On the left"
  1  | 0  => "On the right"
  -1 | 1  => "At the lower left"
  0  | 1  => "Low down"
  1  | 1  => "At the lower right"
  _  | _  => "In the middle"
}
