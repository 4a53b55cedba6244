test "each member's 50 mails last until midnight UTC, and their counts don't pile up" {
  var db = State {}
  for day in 0..10 {
    midnight = today + 24h * day
    var tx = saved_state.fake_tx("", midnight + 12h)
    for _ in 0..50 {
      expect db.may_mail("ann", midnight)
      db.count_mail(edit tx, "ann")
    }

    expect not db.may_mail("ann", midnight + 24h - 1ms) and db.may_mail("bo", tx.now)
  }

  expect db.mail_counts.size() == 7
}

test "the 50th mail clears that member's queue, and nobody else's" {
  var db = State {}, tx = saved_state.fake_tx("", today)
  for member_id in ["ann", "bo"] {
    NoticeMails {}.add(edit tx, member_id, NoticeKey { member_id, id: "1" })
  }

  for _ in 0..50 {
    expect NoticeMails {}.count_for(tx, "ann") == 1
    db.count_mail(edit tx, "ann")
  }

  expect NoticeMails {}.count_for(tx, "ann") == 0 and NoticeMails {}.count_for(tx, "bo") == 1
}
