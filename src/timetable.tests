import test_tabs { BrowserTab, css }
import server/scenarios { anonymous, becomes_true, wait }
import ./classes
import ./helpers/accounts { joined, signed_in }
import ./helpers/asking { ask, asker, book_weeks, cancel, standings, too_many }
import ./helpers/class_edits { change }
import ./helpers/clocks { on_tuesday }
import ./helpers/pages { phone_of, read_all, sign_in_by_form }
import ./helpers/publishing {
  barre_name, details_of, long_title, published, spin_name, three_classes, yoga_name,
}
import ./main { play }
import ./requests

with scenarios

test "a new studio's timetable is empty, and only members may see it" with test_tabs {
  play(() => {
    expect joined("ann").open_tab("/").is_visible("There are no classes coming up.")
    expect anonymous().send(Server.timetable.upcoming()) fails e and e.kind is :signed_out
  })
}

test "the timetable shows a week at a time, by day and then by time" with test_tabs {
  play(() => {
    admin = signed_in("admin")
    _ = published(admin, Details { ..details_of("Yoga"), instructor: "Maya", room: "Loft" })
    _ = published(admin, details_of("Boxing", day: "2027-03-08"))
    _ = published(admin, details_of("Barre", day: "2027-03-07"))
    _ = published(admin, Details {
      ..details_of("Spin", at: "07:15"),
      minutes: 45,
      note: "Bring water.",
    })

    tab = joined("ann").open_tab("/")
    expect read_all(tab, "[role=tabpanel] h2") == ["Tuesday Mar 2", "Sunday Mar 7"]
    expect read_all(tab, ".day strong") == ["Spin", "Yoga", "Barre"]
    expect read_all(tab, ".day time") == ["7:15 AM", "6:00 PM", "6:00 PM"]
    expect read_all(tab, ".day small") == ["45 min", "60 min · Maya · Loft", "60 min"]
    expect read_all(tab, ".staff-note") == ["Bring water."]
    tab.click("Week of Mar 8")
    expect read_all(tab, ".day strong") == ["Boxing"] and tab.is_disabled("Next week")
    tab.click("Previous week")
    expect read_all(tab, ".day strong").size == 3
    tab.click("Next week")
    expect read_all(tab, ".day strong") == ["Boxing"]
  })
}

test "the arrows reach the weeks beyond the first four" with test_tabs {
  play(() => {
    _ = signed_in("admin").send(Server.classes.publish(details_of("Yoga"), 6))
    tab = joined("ann").open_tab("/")
    tab.click("Week of Mar 22")
    tab.click("Next week")
    expect read_all(tab, "[role=tab]") == ["Week of Mar 29", "Week of Apr 5"]
    expect read_all(tab, "[role=tabpanel] h2") == ["Tuesday Mar 30"]
  })
}

test "the timetable follows how full each class is, and where the member stands" with test_tabs {
  play(() => {
    (yoga, spin, _) = three_classes()
    boxing = published(signed_in("admin"), details_of("Boxing", places: 4, day: "2027-03-05"))
    (ann, _, _) = (asker("ann", [yoga]), asker("bo", [yoga, spin]), asker("cy", [yoga]))
    tab = asker("di", [yoga, boxing, spin]).open_tab("/")
    asker("ed", [yoga])

    expect becomes_true(5s, () => tab.is_visible("Full · 4 waiting"))
    expect read_all(tab, ".availability")
      == ["Full · 4 waiting", "Full", "1 of 1 left", "3 of 4 left"]
    expect tab.count(css(`.bar > [style*="25%"]`)) == 1
    expect read_all(tab, ".day .badge") == ["3rd of 4 waiting", "Your place"]

    cancel(ann)
    expect becomes_true(5s, () => tab.is_visible("2nd of 3 waiting"))
    expect read_all(tab, ".availability")[..2] == ["Full · 3 waiting", "1 of 1 left"]
  })
}

// ## Ranking

test "a member ranks three classes, and gets what the tray forecast" with test_tabs {
  play(() => {
    ((yoga, _, _), cy) = (three_classes(), joined("cy"))
    _ = published(signed_in("admin"), details_of("Boxing"))
    _ = (asker("ann", [yoga]), asker("bo", [yoga]))

    tab = cy.open_tab("/")
    for name in [yoga_name, barre_name, spin_name] { tab.click("Choose {name}") }
    expect tab.is_disabled("Choose Boxing (Tue, Mar 2, 6:00 PM)")
    expect read_all(tab, ".day button") == ["1st choice", "Choose", "3rd choice", "2nd choice"]
    expect read_all(tab, ".forecast")
      == ["You'd be 2nd on the list", "Yours right away", "Only if those above fill up"]

    tab.click("Send request")
    expect tab.has_text(css(".toast"), "You have a place in {barre_name}.")
    expect standings(cy) == ["Yoga 2/2", "Barre held", "Spin not needed"]
  })
}

test "the tray starts at 2 hours, and keeps another notice period until it's sent" with test_tabs {
  play(() => {
    (_, ann) = (three_classes(), joined("ann"))
    tab = ann.open_tab("/")
    tab.click("Choose {yoga_name}")
    expect read_all(tab, ".tray option") == ["None", "2 hours", "12 hours", "24 hours"]
    tab.type("Notice period", "None")
    tab.click("Choose {barre_name}")
    tab.reload()
    tab.click("Send request")
    tab.click("Timetable")
    tab.click("Choose {spin_name}")
    tab.click("Send request")
    expect ann.send(Server.requests.mine()).open.map(it => it.notice_hours) == [0, 2]
  })
}

test "the tray promises no position in a full class that it would be too late for" with test_tabs {
  play(() => {
    (yoga, _, _) = three_classes()
    asker("ann", [yoga])
    on_tuesday("15:59")
    tab = joined("bo").open_tab("/")
    tab.click("Choose {yoga_name}")
    expect read_all(tab, ".forecast") == ["You'd be 1st on the list"]
    wait(65s)
    expect read_all(tab, ".forecast") == ["Full · Too late to move you"]
    tab.type("Notice period", "None")
    expect read_all(tab, ".forecast") == ["You'd be 1st on the list"]

    tab.type("Notice period", "12 hours")
    tab.click("Send request")
    expect tab.has_text(css(".toast"), "It's too late to move you.")
    tab.click("Timetable")
    expect read_all(tab, ".day .badge") == ["Too late to move you"]
    expect read_all(tab, ".day button") == ["Choose", "Choose"]
  })
}

test "the tray goes by the class that would be held too, and says when a backup is full"
    with test_tabs {
  play(() => {
    (_, spin, barre) = three_classes()
    _ = (asker("ann", [spin]), asker("cy", [barre]))
    on_tuesday("17:00")
    tab = joined("bo").open_tab("/")
    for name in [spin_name, yoga_name, barre_name] { tab.click("Choose {name}") }
    expect read_all(tab, ".forecast")
      == ["Full · Too late to move you", "Yours right away", "Full · Only if those above fill up"]
  })
}

test "on a phone, a full tray covers a third of the screen at most" with test_tabs {
  play(() => {
    (admin, ann) = (signed_in("admin"), joined("ann"))
    for day in ["2027-03-01", "2027-03-03", "2027-03-04"] {
      label = published(admin, details_of(long_title, day: day, at: "10:30"))
      if day != "2027-03-03" { ask(ann, [label]) }
    }

    _ = joined("bo")
    tab = phone_of("bo")
    for day in ["Mon, Mar 1", "Wed, Mar 3", "Thu, Mar 4"] {
      tab.click("Choose {long_title} ({day}, 10:30 AM)")
    }

    expect tab.bounding_box(css(".tray")).height <= 800.0 / 3.0
    expect not tab.overflows_horizontally(css(".tray"))
  })
}

test "a ranking can be reordered and cut down before it's sent" with test_tabs {
  play(() => {
    (_, ann) = (three_classes(), joined("ann"))
    tab = ann.open_tab("/")
    for name in [yoga_name, spin_name, barre_name] { tab.click("Choose {name}") }
    tab.click("Remove {spin_name}")
    tab.press_in(css(".tray li:last-child button[aria-label^=Move]"), "space")
    tab.press("up")
    tab.press("space")
    expect read_all(tab, ".tray strong") == ["Barre", "Yoga"]
    expect read_all(tab, ".tray .rank") == ["1", "2"]
    tab.click("Send request")
    expect standings(ann) == ["Barre held", "Yoga not needed"]
  })
}

test "of two people who both see the last place, the second is told that they're waiting"
    with test_tabs {
  play(() => {
    ((yoga, _, _), ann, bo) = (three_classes(), joined("ann"), joined("bo"))
    tab = bo.open_tab("/")
    tab.click("Choose {yoga_name}")
    tab.set_network(:late_request(2s))
    tab.click("Send request")
    ask(ann, [yoga])
    expect becomes_true(10s, () => tab.is_visible("You're on the waiting list."))
    expect standings(bo) == ["Yoga 1/1"]
  })
}

test "a request is made once, whatever the network does" with test_tabs {
  play(() => {
    (_, ann) = (three_classes(), joined("ann"))
    tab = ann.open_tab("/")
    tab.click("Choose {yoga_name}")
    tab.set_network(each(:lost_request(1), :lost_reply(1), :repeat(5s)))
    tab.click("Send request")
    wait(45s)
    expect standings(ann) == ["Yoga held"] and not tab.is_visible("Send request")
  })
}

test "if a ranked class is moved, the member is stopped once before they ask for it"
    with test_tabs {
  play(() => {
    ((yoga, _, _), ann) = (three_classes(), joined("ann"))
    tab = ann.open_tab("/")
    tab.click("Choose {yoga_name}")
    change(signed_in("admin"), yoga, it => { it.time = it.time.plus(1h) })
    wait(5s)
    tab.click("Send request")
    expect tab.has_text(css("body"), "has changed since") and standings(ann).is_empty()
    wait(1s)
    tab.click("Send request")
    expect standings(ann) == ["Yoga held"]
  })
}

test "a ranking that's refused for the limit stays in the tray, and can be sent later"
    with test_tabs {
  play(() => {
    (_, ed) = (three_classes(), joined("ed"))
    book_weeks(ed, 20)
    tab = ed.open_tab("/")
    for name in [spin_name, yoga_name] { tab.click("Choose {name}") }
    tab.click("Send request")
    expect tab.is_visible(too_many) and read_all(tab, ".tray strong") == ["Spin", "Yoga"]

    cancel(ed)
    wait(1s)
    tab.click("Send request")
    expect standings(ed)[..2] == ["Spin held", "Yoga not needed"]
  })
}

test "a ranking is still there after a look at another screen" with test_tabs {
  play(() => {
    (_, tab) = (three_classes(), joined("ann").open_tab("/"))
    for name in [spin_name, yoga_name] { tab.click("Choose {name}") }
    tab.click("My requests")
    tab.click("Timetable")
    expect read_all(tab, ".tray strong") == ["Spin", "Yoga"]
  })
}

type Detour = link | back | reload | reload_elsewhere

fn leave_and_return(tab: BrowserTab, detour: Detour) {
  if detour is not :reload { tab.click("My requests") }
  if detour is :reload | :reload_elsewhere { tab.reload() }
  if detour is :back { tab.back() } else { tab.click("Timetable") }
}

test "however a member leaves and returns, their ranking lasts just until it's sent"
    with test_tabs {
  play(() => {
    (_, tab, detour) = (three_classes(), joined("ann").open_tab("/"), each(Detour.all))
    for name in [spin_name, barre_name, yoga_name] { tab.click("Choose {name}") }
    leave_and_return(tab, detour)
    expect read_all(tab, ".tray strong") == ["Spin", "Barre", "Yoga"]

    tab.click("Send request")
    expect read_all(tab, ".request strong") == ["Spin", "Barre", "Yoga"]
    tab.click("Timetable")
    leave_and_return(tab, detour)
    expect read_all(tab, ".tray strong").is_empty()
  })
}

test "the next person to sign in doesn't get a ranking that wasn't sent" with test_tabs {
  play(() => {
    (_, _, tab) = (three_classes(), joined("bo"), joined("ann").open_tab("/"))
    tab.click("Choose {yoga_name}")
    tab.click("Sign out")
    sign_in_by_form(tab, "bo", "a-password")
    expect read_all(tab, ".day button") == ["Choose", "Choose", "Choose"]
  })
}
