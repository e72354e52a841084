// How far apart two pieces of a page's text may show.

// What stands between two pieces of text, from the least to the most.
pub type Gap = joined | space | new_line

// A gap as it most likely shows, and the least and the most that it might be.
pub data Parting { least: Gap, likely: Gap, most: Gap }

pub fn Parting.exactly(gap: Gap) -> Parting { Parting { least: gap, likely: gap, most: gap } }

pub fn Parting.followed_by(self, next: Parting) -> Parting {
  Parting {
    least: larger(@least, next.least),
    likely: larger(@likely, next.likely),
    most: larger(@most, next.most),
  }
}

// It may also show as `other` does.
pub fn Parting.or_else(self, other: Parting) -> Parting {
  Parting { ..self, least: smaller(@least, other.least), most: larger(@most, other.most) }
}

// What's left of it at the edge of a box, whose own lines don't break the line that it's on.
pub fn Parting.softened(self) -> Parting {
  Parting { ..self, least: smaller(@least, :space), likely: smaller(@likely, :space) }
}

fn larger(one: Gap, other: Gap) -> Gap {
  if Int(one) < Int(other) { other } else { one }
}

fn smaller(one: Gap, other: Gap) -> Gap {
  if Int(one) < Int(other) { one } else { other }
}
