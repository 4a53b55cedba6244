// How much warning a member needs before they're moved. With none, it's 0.
pub type NoticeHours = Int
  where it is 0 | 2 | 12 | 24, "Choose a notice period of none, 2, 12 or 24 hours."

pub const notice_periods: List<NoticeHours> = [0, 2, 12, 24]
