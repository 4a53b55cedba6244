// The example in README.md, step by step. If a label here changes, change it there too.
import test_tabs { BrowserTab, open_tab }
import server/scenarios { checkpoint, wait }
import ./helpers/inbox { subjects_to }
import ./helpers/pages { join_by_form, sign_in_by_form }
import ./main { play }

with scenarios, test_tabs

fn choose_and_send(tab: BrowserTab, titles: [Str]) {
  tab.click("Timetable")
  for title in titles { tab.click("Choose {title} (Tue, Mar 9, 6:00 PM)") }
  tab.click("Send request")
}

test "README's example moves Bo and Cy with one withdrawal" {
  play(() => {
    tab = open_tab("/")
    sign_in_by_form(tab, "admin", "a-password")
    tab.click("Classes")
    for title in ["Yoga", "Spin"] {
      tab.click("New class")
      tab.type("Name", title)
      tab.type("Places", "1")
      tab.type("Date", "2027-03-09")
      tab.type("Starts at", "18:00")
      tab.click("Publish")
    }

    choose_and_send(tab, ["Yoga"])
    tab.click("Sign out")

    join_by_form(tab, "bo")
    choose_and_send(tab, ["Yoga", "Spin"])
    expect tab.is_visible("You're in Spin") and tab.is_visible("1st of 1 waiting")
    tab.click("Sign out")

    join_by_form(tab, "cy")
    choose_and_send(tab, ["Spin"])
    expect tab.is_visible("No place yet")
    tab.click("Sign out")

    since = checkpoint()
    sign_in_by_form(tab, "admin", "a-password")
    tab.click("My requests")
    tab.click("Withdraw request for Yoga")
    tab.click("Withdraw")
    tab.click("Moves")
    expect tab.is_visible("Admin gave up a place") and tab.is_visible("2 people moved up")
    wait(1m)
    expect subjects_to("bo", since) == ["You have a place in Yoga"]
    expect subjects_to("cy", since) == ["You have a place in Spin"]
  })
}
