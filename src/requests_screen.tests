import test_tabs { css }
import server/scenarios { becomes_true, wait }
import ./helpers/accounts { joined }
import ./helpers/asking { ask, asker, cancel, just_taken, standings }
import ./helpers/casts { ann_bo_and_di, chain_of_four }
import ./helpers/clocks { on_tuesday }
import ./helpers/pages { read_all }
import ./helpers/publishing { barre_name, spin_name, three_classes, yoga_name }
import ./main { play }

with scenarios, test_tabs

test "a member sees their place and their positions, and watches the chain move them" {
  play(() => {
    (yoga, spin, barre) = three_classes()
    (ann, _, _, di) = chain_of_four(yoga, spin, barre)
    asker("ed", [yoga])
    tab = di.open_tab("/requests")
    expect read_all(tab, ".request h2") == ["No place yet"]
    expect read_all(tab, ".request .rank") == ["1", "2"]
    expect read_all(tab, ".request strong") == ["Yoga", "Barre"]
    expect read_all(tab, ".request .badge") == ["2nd of 3 waiting", "1st of 1 waiting"]

    anns_tab = ann.open_tab("/requests")
    anns_tab.click("Withdraw request for Yoga")
    expect anns_tab.has_text(css("dialog"), "You'll give up your place in {yoga_name}.")
    anns_tab.click("Keep it")
    expect standings(ann) == ["Yoga held"]
    anns_tab.click("Withdraw request for Yoga")
    anns_tab.click("Withdraw")
    expect anns_tab.is_visible("You have no open requests.")

    expect becomes_true(5s, () => tab.is_visible("You're in Barre"))
    expect read_all(tab, ".request hgroup p") == ["Thu, Mar 4, 6:00 PM"]
    expect read_all(tab, ".request .badge") == ["1st of 2 waiting", "Your place"]
  })
}

test "a member leaves one list, and then gives up their place but goes on waiting" {
  play(() => {
    (yoga, spin, barre) = three_classes()
    _ = (asker("ann", [yoga]), asker("bo", [spin]))
    cy = asker("cy", [yoga, spin, barre])
    tab = cy.open_tab("/requests")
    tab.click("Leave list for {spin_name}")
    tab.click("Leave the list")
    expect standings(cy) == ["Yoga 1/1", "Barre held"]
    wait(1s)
    tab.click("Give up {barre_name}")
    tab.click("Give it up")
    expect standings(cy) == ["Yoga 1/1"] and tab.is_visible("No place yet")
  })
}

test "a member who is moved up while they confirm doesn't lose the new place" {
  play(() => {
    (yoga, spin, barre) = three_classes()
    (ann, bo, _, _) = chain_of_four(yoga, spin, barre)
    tab = bo.open_tab("/requests")
    is_withdrawing = each(true, false)
    tab.click(
      if is_withdrawing {
        "Withdraw request for Yoga or Spin"
      } else {
        "Leave list for {yoga_name}"
      }
    )
    cancel(ann)
    wait(5s)
    if is_withdrawing {
      tab.click("Withdraw")
      expect tab.has_text(css("body"), "has changed since")
    } else {
      expect tab.has_text(css("body"), "This page changed before you could answer")
    }

    expect standings(bo) == ["Yoga held", "Spin not needed"]
  })
}

test "open requests have the soonest first, and past ones the latest" {
  play(() => {
    ((yoga, spin, barre), bo) = (three_classes(), joined("bo"))
    asker("ann", [spin])
    for label in [barre, yoga, spin] { ask(bo, [label]) }
    tab = bo.open_tab("/requests")
    expect read_all(tab, ".request h2") == ["You're in Yoga", "No place yet", "You're in Barre"]
    tab.close()

    wait(57h)
    later = bo.open_tab("/requests")
    expect read_all(later, ".request h2") == ["You're in Barre"]
    expect read_all(later, ".past li")
      == ["No place came in time for Spin.", "You had a place in {yoga_name}."]
  })
}

test "a past request shows the class that it missed, even once that's asked for again" {
  play(() => {
    (yoga, spin, barre) = three_classes()
    (_, bo) = (asker("ann", [spin]), asker("bo", [spin, yoga, barre]))
    wait(33h)
    ask(bo, [spin])
    tab = bo.open_tab("/requests")
    expect read_all(tab, ".request .badge") == ["1st of 1 waiting"]
    expect read_all(tab, ".past span")
      == ["You had a place in {yoga_name}.", "No place came in time for Spin."]
  })
}

test "a member watches it become too late, and shortens their notice period" {
  play(() => {
    (yoga, spin, _) = three_classes()
    (_, bo, _) = ann_bo_and_di(yoga, spin)
    on_tuesday("15:59")
    tab = bo.open_tab("/requests")
    expect read_all(tab, ".request .badge") == ["1st of 1 waiting", "Your place"]
    expect tab.value("Notice period for Yoga or Spin") == "2" and not tab.is_visible("Save")

    wait(65s)
    expect read_all(tab, ".request .badge") == ["Too late to move you", "Your place"]
    expect read_all(tab, ".standing button") == ["Leave list", "Give up"]
    tab.type("Notice period for Yoga or Spin", "None")
    expect standings(bo)[0] == "Yoga too late"
    tab.click("Save notice period for Yoga or Spin")
    expect read_all(tab, ".request .badge") == ["1st of 1 waiting", "Your place"]
    expect tab.value("Notice period for Yoga or Spin") == "0" and not tab.is_visible("Save")
  })
}

test "a member takes a late place, from their requests or from the timetable" {
  play(() => {
    (yoga, spin, _) = three_classes()
    (ann, bo, di) = ann_bo_and_di(yoga, spin)
    on_tuesday("17:00")
    address = each("/requests", "/")
    tab = bo.open_tab(address)
    expect not tab.is_visible("Take this place")
    cancel(ann)
    wait(5s)
    expect tab.is_visible("Instead of Spin") == (address == "/")
    tab.click("Take this place in {yoga_name}")
    expect standings(bo) == ["Yoga held", "Spin not needed"] and standings(di) == ["Spin held"]
    expect not tab.is_visible("Take this place")
  })
}

test "a member who is too slow to take a place is told, though the button has gone by then" {
  play(() => {
    (yoga, _, _) = three_classes()
    (ann, bo, ed) = (asker("ann", [yoga]), asker("bo", [yoga], hours: 2), joined("ed"))
    on_tuesday("17:00")
    cancel(ann)
    tab = bo.open_tab("/requests")
    expect read_all(tab, ".request hgroup p")
      == ["It's too late to move you, so you'll have to take an open place yourself."]
    expect read_all(tab, ".new strong") == ["A place is open in Yoga"]
    tab.set_network(:late_request(5s), only: "/_calls/requests/take_place")
    tab.click("Take this place in {yoga_name}")
    ask(ed, [yoga])
    wait(6s)
    expect tab.is_visible(just_taken) and not tab.is_visible("Take this place")
  })
}
