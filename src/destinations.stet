// Where a parcel can go.

pub type ChuteNumber = Int where it >= 1

pub type Chute =
  | aircraft(ChuteNumber)
  | hold  // to wait for the next night
  | hand  // to be sorted by a person

pub Chute is Shown {
  fn text(self) -> Text {
    match self {
      :aircraft(number) => "chute {number}"
      :hold => "hold"
      :hand => "hand"
    }
  }
}

// A chute, with the name of its flight if it's known to have one.
pub data Destination { chute: Chute, flight: Text? }

pub Destination is Shown {
  fn text(self) -> Text {
    if @flight is some(name) { "{@chute} ({name})" } else { "{@chute}" }
  }
}
