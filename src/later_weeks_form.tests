// The box on a class's edit form.
import test_tabs { BrowserTab, css }
import server/scenarios { TestClient, becomes_true, wait }
import ../share/label { Label }
import ./class { Details }
import ./helpers/accounts { invited, signed_in }
import ./helpers/asking { asker }
import ./helpers/class_edits { change }
import ./helpers/inbox { told }
import ./helpers/pages { read_all }
import ./helpers/publishing { all_details, five_tuesdays, published, with_kim }
import ./main { play }

with scenarios, test_tabs

const three_weeks = "Also change the 3 later weeks"

fn open_form(tab: BrowserTab, label: Label) {
  tab.visit("/classes/{label.id}")
  tab.click("Edit")
}

fn form_for(staff: TestClient, label: Label) -> BrowserTab {
  tab = staff.open_tab("/")
  open_form(tab, label)
  tab
}

fn instructors(staff: TestClient) -> Text {
  all_details(staff).map(it => copy it.instructor).join(" ")
}

test "with the box ticked, a new instructor takes this week and the later ones" {
  play(() => {
    admin = signed_in("admin")
    tab = form_for(admin, five_tuesdays(admin)[1])
    expect not tab.is_checked(three_weeks)
    tab.type("Instructor", "Lee")
    tab.click(three_weeks)
    tab.click("Save")
    expect tab.is_visible("4 classes changed.") and instructors(admin) == "Kim Lee Lee Lee Lee"
    expect read_all(tab, "hgroup p") == ["Tue, Mar 9, 6:00 PM · 60 min · Lee · Hall"]

    tab.click("Edit")
    expect not tab.is_checked(three_weeks) and tab.value("Instructor") == "Lee"
    tab.click(three_weeks)
    tab.click("Save")
    expect tab.is_visible("0 classes changed.")
  })
}

test "unticked, one class changes, and a later edit doesn't count it if it's the same" {
  play(() => {
    admin = signed_in("admin")
    weeks = five_tuesdays(admin)
    tab = form_for(admin, weeks[1])
    tab.type("Instructor", "Lee")
    tab.click("Save")
    expect instructors(admin) == "Kim Lee Kim Kim Kim" and not tab.screen().contains("changed")

    open_form(tab, weeks[4])
    expect tab.is_visible("Save") and tab.count(css("[type=checkbox]")) == 0
    open_form(tab, weeks[3])
    expect tab.is_visible("Also change the 1 later week")

    open_form(tab, weeks[0])
    tab.type("Instructor", "Lee")
    tab.click("Also change the 4 later weeks")
    tab.click("Save")
    expect tab.is_visible("4 classes changed.") and instructors(admin) == "Lee Lee Lee Lee Lee"
  })
}

test "a new date is refused at its field, and can then be put back or saved for one week" {
  play(() => {
    admin = signed_in("admin")
    tab = form_for(admin, five_tuesdays(admin)[1])
    before = all_details(admin)
    tab.type("Date", "2027-03-10")
    tab.type("Instructor", "Lee")
    tab.click(three_weeks)
    tab.click("Save")
    expect tab.is_visible("Change the date for one week at a time.")
    expect tab.attribute("Date", "aria-invalid") == "true" and all_details(admin) == before

    is_put_back = each(true, false)
    if is_put_back { tab.type("Date", "2027-03-09") } else { tab.click(three_weeks) }
    tab.click("Save")
    expect instructors(admin)
      == if is_put_back { "Kim Lee Lee Lee Lee" } else { "Kim Lee Kim Kim Kim" }
  })
}

test "a tick doesn't outlast a form that's canceled" {
  play(() => {
    admin = signed_in("admin")
    tab = form_for(admin, five_tuesdays(admin)[1])
    tab.click(three_weeks)
    tab.click("Cancel")
    if each(false, true) { tab.reload() }
    tab.click("Edit")
    expect not tab.is_checked(three_weeks)
  })
}

test "what a colleague changes while the form is open is kept, and isn't spread" {
  play(() => {
    (admin, (sam, _)) = (signed_in("admin"), invited("sam", :staff))
    weeks = five_tuesdays(admin)
    tab = form_for(admin, weeks[1])
    tab.type("Instructor", "Lee")
    tab.click(three_weeks)
    change(sam, weeks[1], it => { it.room = "Loft" })
    expect becomes_true(5s, () => tab.value("Room") == "Loft")

    tab.click("Save")  // The first press only points out the other change.
    expect instructors(admin) == "Kim Kim Kim Kim Kim"
    tab.click("Save")
    expect all_details(admin).map(it => "{it.instructor} {it.room}")
      == ["Kim Hall", "Lee Loft", "Lee Hall", "Lee Hall", "Lee Hall"]
  })
}

test "if the reply is lost, the edit is saved once and the page still gives the count" {
  play(() => {
    admin = signed_in("admin")
    weeks = five_tuesdays(admin)
    (ann, tab) = (asker("ann", [weeks[2]]), form_for(admin, weeks[1]))
    tab.type("Instructor", "Lee")
    tab.click(three_weeks)
    wait(1s)
    tab.set_network(:lost_reply(1))
    tab.click("Save")
    expect becomes_true(40s, () => tab.is_visible("4 classes changed."))
    expect told(ann) == ["Its instructor is now Lee."]
  })
}

test "an edit that's been saved isn't put back in the form" {
  play(() => {
    admin = signed_in("admin")
    weeks = five_tuesdays(admin)
    tab = form_for(admin, weeks[1])
    tab.type("Instructor", "Lee")
    tab.click(three_weeks)
    wait(5s)
    tab.click("Save")
    change(admin, weeks[1], it => { it.instructor = "Kim" })
    wait(5s)
    if each(false, true) { tab.reload() }
    tab.click("Edit")
    wait(5s)
    expect tab.value("Instructor") == "Kim" and not tab.is_checked(three_weeks)
  })
}

test "a save that arrives after a colleague's is refused, and can be sent again" {
  play(() => {
    (admin, (sam, _)) = (signed_in("admin"), invited("sam", :staff))
    weeks = five_tuesdays(admin)
    tab = form_for(admin, weeks[1])
    tab.type("Instructor", "Lee")
    tab.click(three_weeks)
    wait(1s)
    tab.set_network(:late_request(5s))
    tab.click("Save")
    tab.set_network(:ok)
    change(sam, weeks[1], it => { it.room = "Loft" })
    wait(10s)
    expect instructors(admin) == "Kim Kim Kim Kim Kim"
    expect tab.value("Instructor") == "Lee" and tab.value("Room") == "Loft"
    tab.click("Save")  // The form doesn't hear of a LateEdit's refusal, so it too stops once.
    expect tab.is_visible("This changed while you were editing.")
    tab.click("Save")
    expect all_details(admin).map(it => "{it.instructor} {it.room}")
      == ["Kim Hall", "Lee Loft", "Lee Hall", "Lee Hall", "Lee Hall"]
  })
}

test "the form says which date has two classes, and the weeks after it can still be changed" {
  play(() => {
    admin = signed_in("admin")
    weeks = five_tuesdays(admin)
    _ = published(admin, Details { ..with_kim("Yoga", "2027-03-09"), room: "Loft" })
    tab = form_for(admin, weeks[0])
    tab.type("Instructor", "Lee")
    tab.click("Also change the 5 later weeks")
    tab.click("Save")
    expect tab.is_visible(
      "There's more than one Yoga at this time on 2027-03-09. Change one week at a time."
    )
    expect instructors(admin) == "Kim Kim Kim Kim Kim Kim"

    tab.click("Cancel")
    open_form(tab, weeks[2])
    tab.type("Instructor", "Lee")
    tab.click("Also change the 2 later weeks")
    tab.click("Save")
    expect tab.is_visible("3 classes changed.") and instructors(admin) == "Kim Kim Kim Lee Lee Lee"
  })
}
