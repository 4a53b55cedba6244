// How many classes one request may rank.
pub const max_choices = 3
