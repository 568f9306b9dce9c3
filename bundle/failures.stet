// What a bundle's calls fail with. Each way to complete has its own failures beside it.
part of bundle

pub data DuplicateChannel { name: Text }

pub DuplicateChannel is Shown {
  fn text(self) -> Text { "there's already a channel named {@name}" }
}

pub data UnknownChannel { name: Text }

pub UnknownChannel is Shown {
  fn text(self) -> Text { "there's no channel named {@name}" }
}

// The channel is closed. `push` and `append` also fail with this if it has too little `room`, since
// another type of failure would break the callers that list theirs.
pub data CutShort { name: Text }

pub CutShort is Shown {
  fn text(self) -> Text {
    "{@name} was closed by a cut, and takes no new samples until a join continues it"
  }
}

pub data NegativeCount { count: Int }

pub NegativeCount is Shown {
  fn text(self) -> Text { "a count of lost samples can't be negative, and {@count} is" }
}

pub data PastLargestPosition { name: Text }

pub PastLargestPosition is Shown {
  fn text(self) -> Text { "{@name} would pass the largest position" }
}

pub data NotLost { name: Text, position: Int }

pub NotLost is Shown {
  fn text(self) -> Text {
    "position {@position} of {@name} isn't lost, so it can't be filled"
  }
}

pub data DuplicatePosition { name: Text, position: Int }

pub DuplicatePosition is Shown {
  fn text(self) -> Text { "position {@position} of {@name} is given twice" }
}

pub data Misaligned { channels: Map<Text, Mismatch> }

pub Misaligned is Shown {
  fn text(self) -> Text {
    @channels.map((name, mismatch) => "{name} {mismatch}").join("; ")
  }
}
