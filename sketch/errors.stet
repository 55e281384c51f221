// The ways in which a call can fail.

part of survivors

// A query needed a level that has more survivors than the sketch's capacity, or is damaged.
pub data Crowded {}

pub Crowded is Shown {
  fn text(self) -> Text { "a level has more survivors than the sketch's capacity" }
}

// Why two sketches can't be combined. Only merging or subtracting a smaller sketch is refused for
// its capacity.
pub type Mismatch = different_seeds | different_capacities

pub Mismatch is Shown {
  fn text(self) -> Text {
    match self {
      :different_seeds => "the sketches were built from different seeds"
      :different_capacities => "the sketches have different capacities"
    }
  }
}

// Some bytes weren't written by `to_bytes`, have been damaged since, or lack a checksum that the
// caller required.
pub data Malformed {}

pub Malformed is Shown {
  fn text(self) -> Text { "the bytes aren't a sketch" }
}

// Some bytes hold a sketch whose capacity is above the largest that the caller will read.
pub data TooLarge { capacity: Capacity, max_capacity: Int }

pub TooLarge is Shown {
  fn text(self) -> Text {
    "the sketch's capacity of {@capacity} is above the limit of {@max_capacity}"
  }
}

// A sketch was asked to shrink to more than its own capacity.
pub data CannotGrow { capacity: Capacity, requested: Int }

pub CannotGrow is Shown {
  fn text(self) -> Text {
    "a sketch of capacity {@capacity} can't grow to {@requested}"
  }
}
