fn anns(number: Int) -> NoticeKey { NoticeKey { member_id: "ann", id: "{number}" } }

test "each member's 50 slots last until midnight UTC, and their days don't pile up" {
  var db = State {}
  for day in 0..10 {
    (first, last) = (today + 24h * day, today + 24h * (day + 1) - 1ms)
    for i in 0..50 {
      expect db.take_mail_slot(anns(100 * day + i), first, first) is :taken(_)
    }

    expect db.take_mail_slot(anns(100 * day + 50), last, last) is :refused
    expect db.take_mail_slot(NoticeKey { member_id: "bo", id: "{day}" }, last, last) is :taken(_)
  }

  expect db.mailed.size() == 2 * 7
}

test "a notice that had a slot can be tried again, and one that had none isn't mailed tomorrow" {
  var db = State {}
  for i in 0..50 { _ = db.take_mail_slot(anns(i), today, today) }
  expect db.take_mail_slot(anns(49), today, today) is :kept
  expect db.take_mail_slot(anns(49), today, today + 24h) is :taken(_)
  expect db.take_mail_slot(anns(50), today, today + 24h) is :refused
}
