// The ways in which a call can fail, apart from the chip's own failure.

// Why the chip's contents can't be used. Opening it again mends the last. Formatting mends the
// rest, but try `repair` first on one that's damaged.
pub type Unusable =
  | unformatted
  | wrong_geometry  // It was formatted with another size or number of sectors.
  | damaged         // No power cut explains a header, or a damaged value doesn't fit the limits.
  | reformatted     // It's been formatted or repaired since this `Settings` was made.

pub Unusable is Shown {
  fn text(self) -> Text {
    match self {
      :unformatted => "the flash hasn't been formatted for settings"
      :wrong_geometry => "the flash was formatted with another size or number of sectors"
      :damaged => "a header in the flash is damaged"
      :reformatted => "the flash has been formatted or repaired since these settings were opened"
    }
  }
}

// Why a call was turned down before it wrote anything.
pub type Refusal =
  | full                // The settings would leave too little room to reclaim a sector.
  | group_too_large     // The changes take up more than `max_group_size`.
  | value_too_large     // A value has more than `max_value_size` bytes.
  | bad_max_group_size  // It has to hold a flag and each setting, and be less than a sector holds.

pub Refusal is Shown {
  fn text(self) -> Text {
    match self {
      :full => "the settings would leave too little room to reclaim a sector"
      :group_too_large => "the changes take up more than max_group_size"
      :value_too_large => "a value has more than max_value_size bytes"
      :bad_max_group_size =>
        "max_group_size has to hold a flag and each setting, and be less than a sector holds"
    }
  }
}

// Why one setting couldn't be read. The others aren't affected.
pub type Unreadable =
  | wrong_type
  | needs_buffer_of(Size)
  | damaged_value  // Saving or removing the setting mends it.

pub Unreadable is Shown {
  fn text(self) -> Text {
    match self {
      :wrong_type => "the setting has another type"
      :needs_buffer_of(size) => "the setting needs a buffer of {size} bytes"
      :damaged_value => "the setting's value is damaged"
    }
  }
}
