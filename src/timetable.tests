import test_tabs { BrowserTab, css }
import server/scenarios { anonymous, becomes_true }
import ./account { joined, signed_in }
import ./classes { details_of, published, three_classes }
import ./main { play }
import ./requests { asker, cancel }

with scenarios

// The texts of the elements that match, with plain spaces in their times.
pub fn read_all(tab: BrowserTab, selector: Str) -> List<Text> {
  tab.texts(css(selector)).map(text => text.replace("\u{202f}", " "))
}

test "a new studio's timetable is empty, and only members may see it" with test_tabs {
  play(() => {
    expect joined("ann").open_tab("/").is_visible("There are no classes coming up.")
    expect anonymous().send(Server.timetable.upcoming()) fails e and e.kind is :signed_out
  })
}

test "the timetable shows a week at a time, by day and then by time" with test_tabs {
  play(() => {
    admin = signed_in("admin")
    _ = published(admin, Details { ..details_of("Yoga"), instructor: "Maya", room: "Loft" })
    _ = published(admin, details_of("Boxing", day: "2027-03-08"))
    _ = published(admin, details_of("Barre", day: "2027-03-07"))
    _ = published(admin, Details { ..details_of("Spin", at: "07:15"), minutes: 45 })

    tab = joined("ann").open_tab("/")
    expect read_all(tab, "[role=tabpanel] h2") == ["Tuesday Mar 2", "Sunday Mar 7"]
    expect read_all(tab, ".day strong") == ["Spin", "Yoga", "Barre"]
    expect read_all(tab, ".day time") == ["7:15 AM", "6:00 PM", "6:00 PM"]
    expect read_all(tab, ".day small") == ["45 min", "60 min · Maya · Loft", "60 min"]
    tab.click("Week of Mar 8")
    expect read_all(tab, ".day strong") == ["Boxing"]
  })
}

test "the timetable follows how full each class is, and where the member stands" with test_tabs {
  play(() => {
    (yoga, spin, _) = three_classes()
    boxing = published(signed_in("admin"), details_of("Boxing", places: 4, day: "2027-03-05"))
    (ann, _, _) = (asker("ann", [yoga]), asker("bo", [yoga, spin]), asker("cy", [yoga]))
    tab = asker("di", [yoga, boxing, spin]).open_tab("/")
    asker("ed", [yoga])

    expect becomes_true(5s, () => tab.is_visible("Full · 4 waiting"))
    expect read_all(tab, ".availability")
      == ["Full · 4 waiting", "Full", "1 of 1 left", "3 of 4 left"]
    expect tab.count(css(`.bar > [style*="25%"]`)) == 1
    expect read_all(tab, ".day .badge") == ["3rd of 4 waiting", "Your place"]

    cancel(ann)
    expect becomes_true(5s, () => tab.is_visible("2nd of 3 waiting"))
    expect read_all(tab, ".availability")[..2] == ["Full · 3 waiting", "1 of 1 left"]
  })
}
