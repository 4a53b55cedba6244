// Who may see and do what. Queries and mutations get their rows from these functions, and don't
// test the caller themselves.
part of state

// Every member may see every class. These are in the order that they start, with their ids.
pub fn State.upcoming_classes(self, now: Moment) -> List<(Text, Class)> {
  @classes.all_by(it => it.starts).after(now).to_list()
}
