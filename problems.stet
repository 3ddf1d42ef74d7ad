// The ways in which a call can fail, apart from the chip's own failure.

// Why the chip's contents can't be used. Formatting it mends each of these.
pub type Unusable =
  | unformatted
  | wrong_geometry  // It was formatted with another size or number of sectors.
  | damaged         // A header has changed in a way that no power cut explains.

pub Unusable is Shown {
  fn text(self) -> Text {
    match self {
      :unformatted => "the flash hasn't been formatted for settings"
      :wrong_geometry => "the flash was formatted with another size or number of sectors"
      :damaged => "a header in the flash is damaged"
    }
  }
}
