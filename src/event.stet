// What the store reports as it works.
import io
import ./page { PageNumber }

pub type Event = absent(drive: Text, reason: Text) | dropped(io.Error) | in_doubt(PageNumber)

pub port Monitor {
  report(event: Event)
}

pub fn Event.message(self) -> Text {
  match self {
    :absent(drive, reason) => "drive {drive} is away: {reason}"
    :dropped(error) => "a drive has failed, so going on without it: {error.unquoted()}"
    :in_doubt(number) => "page {number} is in doubt: its latest contents were lost"
  }
}
