// What set a chain of moves off.
import ./label { Label }

pub type Cause =
  | gave_up_place
  | took_late_place
  | shortened_notice
  | moved_later(Label)
  | made_room
  | enabled(Text)  // The server has that member's id here, and the page has their name.

// ## As it's saved and sent
// Saved chains and replies keep the form that older builds gave them, which has a Cause in two
// fields, `enabled` and `cause`. Only these two functions know what goes in which.

pub type SavedCause = gave_up_place | took_late_place | shortened_notice | moved_later(Label)

pub fn Cause.to_saved(self) -> (Text?, SavedCause?) {
  match self {
    :gave_up_place => (none, :gave_up_place)
    :took_late_place => (none, :took_late_place)
    :shortened_notice => (none, :shortened_notice)
    :moved_later(class) => (none, :moved_later(class))
    :made_room => (none, none)
    :enabled(member) => (member, none)
  }
}

// Before there was a `cause`, a chain that wasn't from enabling began with added places, or else
// with someone who gave up theirs and was left with none.
pub fn from_saved(enabled: Text?, saved: SavedCause?, left_someone_out: Bool) -> Cause {
  if enabled is some(member) { return :enabled(member) }
  match saved {
    some(:gave_up_place) => :gave_up_place
    some(:took_late_place) => :took_late_place
    some(:shortened_notice) => :shortened_notice
    some(:moved_later(class)) => :moved_later(class)
    none => if left_someone_out { :gave_up_place } else { :made_room }
  }
}

pub proof fn reads_back(cause: Cause) {
  claim from_saved(cause.to_saved().0, cause.to_saved().1, left_someone_out: false) == cause
}

test "an older build's chain, which has no cause, was set off by whoever it left with no place" {
  expect from_saved(none, none, left_someone_out: true) is :gave_up_place
  expect from_saved(none, none, left_someone_out: false) is :made_room
}
