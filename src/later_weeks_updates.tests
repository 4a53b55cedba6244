// What members are told of an edit that reaches several weeks.
import sim
import zone
import server/scenarios { checkpoint, wait }
import ../share/label { Label }
import ./class { Details }
import ./helpers/accounts { joined, signed_in }
import ./helpers/asking { ask, asker, cancel }
import ./helpers/class_edits { Detail, alter, change, change_weeks }
import ./helpers/inbox { headlines, subjects_to, told }
import ./helpers/publishing { details_of, published, published_weeks, with_kim }
import ./main { play }
import ./rosters
import ./updates

with scenarios

test "three edits of 19 weeks are three updates, and don't crowd out the one about a move" {
  play(() => {
    (admin, ann) = (signed_in("admin"), joined("ann"))
    weeks = published_weeks(admin, with_kim("Yoga", "2027-03-02"), 19)
    spin = published(admin, details_of("Spin", day: "2027-03-03"))
    barre = published(admin, details_of("Barre", day: "2027-03-04"))
    bo = asker("bo", [spin])
    for week in weeks { ask(ann, [week]) }
    ask(ann, [spin, barre])

    since = checkpoint()
    change_weeks(admin, weeks[0], it => { it.instructor = "Lee" })
    change_weeks(admin, weeks[0], it => { it.room = "Loft" })
    change_weeks(admin, weeks[0], it => { it.note = "Bring a mat." })
    cancel(bo)
    wait(5m)

    expected = List.filled(3, Text("A change to Yoga on 19 dates")) + ["You have a place in Spin"]
    expect headlines(ann).reversed() == expected
    expect subjects_to("ann", since) == expected
    expect told(ann)[1].starts_with("Yoga has changed on Tue, Mar 2; Tue, Mar 9; Tue, Mar 16; ")
    expect told(ann)[1].ends_with("; Tue, Jun 29 and Tue, Jul 6. Note: Bring a mat.")
  })
}

test "each member's update counts just their own weeks that changed" {
  play(() => {
    admin = signed_in("admin")
    weeks = published_weeks(admin, with_kim("Yoga", "2027-03-02", places: 1), 5)
    change(admin, weeks[2], it => { it.instructor = "Lee" })
    (cy, ann, bo) = (asker("cy", [weeks[3]]), joined("ann"), joined("bo"))
    for week in [1, 2, 3] { ask(ann, [weeks[week]]) }
    for week in [0, 4] { ask(bo, [weeks[week]]) }

    change_weeks(admin, weeks[1], it => { it.instructor = "Lee" })
    expect headlines(ann) == ["A change to Yoga on 2 dates"]
    expect told(ann)
      == ["Yoga has changed on Tue, Mar 9 and Tue, Mar 23. Its instructor is now Lee."]
    expect headlines(bo) == ["A change to Yoga on Tue, Mar 30 at 6:00 PM"]
    expect headlines(cy) == ["A change to Yoga on Tue, Mar 23 at 6:00 PM"]
    expect told(bo) == ["Its instructor is now Lee."] and told(cy) == told(bo)
  })
}

test "an update about several weeks goes by their old name, and gives a new time without a date" {
  play(() => {
    (admin, ann) = (signed_in("admin"), joined("ann"))
    weeks = published_weeks(admin, with_kim("Yoga", "2027-03-02"), 3)
    for week in weeks { ask(ann, [week]) }
    change_weeks(admin, weeks[0], it => {
      it.title = "Flow"
      it.time = it.time.plus(1h)
    })

    expect headlines(ann) == ["A change to Yoga on 3 dates"]
    expect told(ann) == [
      "Yoga has changed on Tue, Mar 2; Tue, Mar 9 and Tue, Mar 16. It's now called Flow. It now starts at 7:00 PM.",
    ]
  })
}

// What an update says of the value that `alter` gives a detail.
table new_value(detail: Detail) -> Str {
  :title      => "Flow"
  :instructor => "to be announced"
  :room       => "Roof"
  :time       => "7:15 AM"
  :zone       => "Asia/Tokyo"
  :minutes    => "90 minutes"
  :places     => "places"
  :note       => "Bring a mat."
}

// The details that a member should be told of.
fn changes_to_tell(was: Details, current: Details) -> List<Detail> {
  Detail.all.filter(detail => {
    var (old_altered, new_altered) = (copy was, copy current)
    alter(edit old_altered, detail)
    alter(edit new_altered, detail)
    detail is not :places and old_altered != was and new_altered == current
  })
}

test "whatever an edit changes, each member has one update with all of it that's theirs" (
  _run: Int,
) {
  play(() => {
    admin = signed_in("admin")

    // The weeks are published in any order, and some already have what the edit will give them.
    var days: List<Text> = ["2027-03-02", "2027-03-09", "2027-03-16", "2027-03-30", "2028-01-04"]
    var weeks = List<(Label, Details)>()
    while not days.is_empty() {
      var details = with_kim("Yoga", days.remove(Sim.below(days.size)), places: 1)
      for detail in [Detail.instructor, :room, :minutes, :note] {
        if Sim.below(3) == 1 { alter(edit details, detail) }
      }

      weeks.push((published(admin, details), details))
    }

    weeks.sort_by(((label, _)) => label.day)
    members = ["ann", "bo", "cy"].map(name => (name, joined(name)))
    for (_, member) in members {
      for pair in weeks.map(((label, _)) => copy label).chunks(sim.one_of([1, 1, 2])) {
        if Sim.below(4) != 1 { ask(member, pair) }
      }
    }

    edited = Detail.all.filter(_ => Sim.below(3) == 1)
    change_weeks(admin, weeks[Sim.below(3)].0, it => {
      for detail in edited { alter(edit it, detail) }
    })

    for (name, member) in members {
      var dates = List<Text>(), to_tell = List<Detail>()
      for (label, was) in weeks {
        roster = admin.send(Server.rosters.of_class(label.id))
        found = changes_to_tell(was, roster.listing.details)
        if (roster.placed + roster.waiting).any(it => it.name == name) and not found.is_empty() {
          dates.push(zone.format("%a, %b %-d", was.day.at(was.time)))
          to_tell.extend(found)
        }
      }

      updates = member.send(Server.updates.mine()).filter(it => it.kind is :class_changed)
      expect updates.size == min(dates.size, 1)
      update = updates.first() else continue
      for detail in Detail.all {
        expect update.text.split_text(new_value(detail)).list().size - 1
          == if to_tell.has(detail) { 1 } else { 0 }
      }

      if dates is [only] {
        expect update.headline == "A change to Yoga on {only} at 6:00 PM"
      } else {
        expect update.headline == "A change to Yoga on {dates.size} dates"
        expect update.text.replace(" and ", "; ").contains(" on {dates.join("; ")}.")
        expect update.text.split_text("Tue").list().size - 1 == dates.size
      }
    }
  })
}
