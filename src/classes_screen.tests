import test_tabs { BrowserTab, css, open_blank_tab }
import server/scenarios { wait }
import ./class { Details }
import ./helpers/accounts { joined, signed_in }
import ./helpers/asking { asker }
import ./helpers/pages { read_all, sign_in_by_form }
import ./helpers/publishing { details_of, published, three_classes, too_far }
import ./main { play }
import ./timetable

with scenarios, test_tabs

fn begin_class(tab: BrowserTab) {
  tab.click("New class")
  tab.type("Name", "Yoga")
  tab.type("Date", "2027-03-02")
  tab.type("Starts at", "18:00")
}

test "staff publish a weekly class, in their device's time zone" {
  play(() => {
    admin = signed_in("admin")
    tab = open_blank_tab()
    tab.set_time_zone("Europe/Berlin")
    tab.visit("/classes")
    sign_in_by_form(tab, "admin", "a-password")
    begin_class(tab)
    tab.type("Instructor", "Maya")
    tab.type("Places", "8")
    tab.type("Weeks in a row", "2")
    tab.click("Publish")
    expect tab.is_visible("Published 2 classes.")
    expect read_all(tab, "tbody tr:last-child > *")
      == ["Yoga", "Tue, Mar 9, 6:00 PM", "Maya", "0 of 8", "0"]
    expect admin.send(Server.timetable.upcoming())[0].details.zone == "Europe/Berlin"
  })
}

test "later classes are offered the studio's time zone, wherever the device is" {
  play(() => {
    admin = signed_in("admin")
    _ = published(admin, Details { ..details_of("Yoga"), zone: "Asia/Tokyo" })
    tab = admin.open_tab("/classes")
    tab.click("New class")
    expect tab.value("Time zone") == "Asia/Tokyo"
  })
}

test "a mistake in a class is explained, and what was typed stays" {
  play(() => {
    tab = signed_in("admin").open_tab("/classes")
    begin_class(tab)
    (field, typed, message) = each(
      ("Places", "0", "Enter from 1 to 500 places."),
      ("Date", "2027-02-28", "That date and time have already passed."),
      ("Time zone", "Mars", "Choose a time zone, such as Europe/London."),
    )
    tab.type(field, typed)
    tab.click("Publish")
    expect tab.is_visible(message) and tab.value("Name") == "Yoga"
  })
}

test "the date field says when a new class, or one that's moved, is too far ahead" {
  play(() => {
    (_, tab) = (three_classes(), signed_in("admin").open_tab("/classes"))
    button = each("Publish", "Save")
    if button == "Publish" {
      begin_class(tab)
    } else {
      tab.click("Yoga")
      tab.click("Edit")
    }

    tab.type("Date", "2028-03-02")
    tab.click(button)
    expect tab.is_visible(too_far) and tab.attribute("Date", "aria-invalid") == "true"
  })
}

test "the totals cover the classes that haven't started" {
  play(() => {
    ((yoga, spin, _), admin) = (three_classes(), signed_in("admin"))
    boxing = published(admin, details_of("Boxing", places: 5, day: "2027-03-05"))
    for name in ["ann", "bo", "cy", "di", "ed"] { asker(name, [yoga, spin, boxing]) }
    wait(33h)

    tab = admin.open_tab("/classes")
    expect read_all(tab, ".stats dd") == ["3", "4 of 7", "1"]
    expect read_all(tab, "tbody tr > :nth-child(4)") == ["1 of 1", "0 of 1", "3 of 5"]
    expect read_all(tab, "tbody tr > :nth-child(5)") == ["3", "0", "0"]
    tab.click("Started")
    expect read_all(tab, "tbody tr > *") == ["Yoga", "Tue, Mar 2, 6:00 PM", "", "1 of 1", "0"]
  })
}

test "a member isn't offered the staff's screen, and can't open it" {
  play(() => {
    tab = joined("ann").open_tab("/")
    expect not tab.is_visible("Classes")
    tab.visit("/classes")
    expect tab.is_visible("Go to the timetable") and tab.count(css("table")) == 0
  })
}
