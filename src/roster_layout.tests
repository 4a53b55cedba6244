// Whether staff can read a roster, at each size of window.
import random { Rng }
import test_tabs { BoundingBox, BrowserTab, css }
import server/scenarios
import ../share/label { Label }
import ../share/notice_period { NoticeHours }
import ./helpers/accounts { disable, joined, signed_in }
import ./helpers/asking { ask, asker }
import ./helpers/clocks { on_tuesday }
import ./helpers/pages { read_all }
import ./helpers/publishing { published, with_kim }
import ./main { play }

with scenarios, test_tabs

const wide_windows = [(768, 1024), (820, 1180), (1024, 768), (1920, 1080)]

fn is_inside(part: BoundingBox, whole: BoundingBox) -> Bool {
  whole.x <= part.x + 0.5
    and whole.y <= part.y + 0.5
    and part.x + part.width <= whole.x + whole.width + 0.5
    and part.y + part.height <= whole.y + whole.height + 0.5
}

// Each of these is inside its cell and its table's box, and has room for all of its text.
fn expect_whole(tab: BrowserTab, selector: Str) {
  parts = tab.bounding_boxes(css(selector))
  cells = tab.bounding_boxes(css(":is(td, th):has({selector})"))
  tables = tab.bounding_boxes(css(".roster"))
  expect parts.size == cells.size and not tab.overflows_horizontally(css(selector))
  for i, part in parts {
    expect part.width > 0.0 and is_inside(part, cells[i]) and tables.any(it => is_inside(part, it))
  }
}

fn expect_no_sideways_scrolling(tab: BrowserTab) {
  expect not tab.overflows_horizontally(css("html, main, .roster"))
}

// Three people are in Yoga, two are waiting for it, and on Tuesday at noon one is too late.
fn yoga_with_six_names(third_name: Str = "Maria del Carmen Hernandez Lopez") -> Label {
  admin = signed_in("admin")
  yoga = published(admin, with_kim("Yoga", "2027-03-02", places: 3))
  spin = published(admin, with_kim("Spin", "2027-03-03"))
  ask(joined("anderson", full_name: "Christopher Anderson"), [yoga])
  ask(joined("andrews", full_name: "Christopher Andrews"), [yoga])
  ask(joined("maria", full_name: third_name), [yoga])
  ask(joined("sarah", full_name: "Sarah Williams"), [yoga, spin])
  ask(joined("alexandra", full_name: "Alexandra Montgomery-Smith"), [yoga, spin])
  ask(joined("bart", full_name: "Bartholomew Featherstonehaugh"), [yoga], hours: 24)
  on_tuesday("12:00")
  yoga
}

test "on a tablet or a laptop, every name in a roster's three lists can be read whole" {
  play(() => {
    yoga = yoga_with_six_names()
    tab = signed_in("admin").open_tab("/classes/{yoga.id}")
    for (width, height) in wide_windows {
      tab.resize(width, height)
      expect read_all(tab, "#placed .name")
        == ["Christopher Anderson", "Christopher Andrews", "Maria del Carmen Hernandez Lopez"]
      expect read_all(tab, "#waiting .name") == ["Sarah Williams", "Alexandra Montgomery-Smith"]
      expect read_all(tab, "#too-late .name") == ["Bartholomew Featherstonehaugh"]
      expect_whole(tab, ".name")
      expect_no_sideways_scrolling(tab)
    }
  })
}

test "a disabled member's mark is whole at any size, however long their name is" {
  play(() => {
    name = each("Maria del Carmen Hernandez Lopez", "W".repeat(100))
    (yoga, admin) = (yoga_with_six_names(third_name: name), signed_in("admin"))
    disable(admin, "anderson")
    disable(admin, "maria")
    tab = admin.open_tab("/classes/{yoga.id}")
    for (width, height) in wide_windows[..] + [(390, 800)] {
      tab.resize(width, height)
      expect read_all(tab, ".person .badge") == ["Disabled", "Disabled"]
      expect read_all(tab, ".person:has(.badge) .name") == ["Christopher Anderson", name]
      expect_whole(tab, ".person .badge")
      expect_no_sideways_scrolling(tab)
    }
  })
}

// Up to `limit` characters, which may be narrow, wide or without a space.
fn any_text(edit rng: Rng, limit: Int) -> Text {
  size = [2, 12, 25, 40, limit][rng.below(5)]
  word_size = [4, 9, 18, limit][rng.below(4)]
  letter = ["W", "i", "n", "漢"][rng.below(4)]
  List.filled_by(size, i => if i % (word_size + 1) == word_size { " " } else { letter }).join("")
}

// The layout changes at 640, and just above 768.
const widths = [320, 390, 639, 640, 767, 768, 769, 820, 1024, 1280, 1920]

test "whatever the names and the width, only a phone cuts text short, and never a mark" {
  set_time_limit(5m)
  play(() => {
    var rng = random.new(each(0..12))  // There are few runs, since each takes seconds in Chromium.
    admin = signed_in("admin")
    [full, own, spare] = [1, 2, 12].map(
      places => published(admin, with_kim(any_text(edit rng, 60), "2027-03-02", places: places))
    ) else never

    asker("ann", [full])
    for (name, hours) in [("bo", 0), ("cy", 0), ("di", 0), ("ed", 24)] {
      member = joined(name, full_name: any_text(edit rng, 100))
      ask(member, [full, own, spare], hours: NoticeHours.of(hours) else never)
    }

    disable(admin, "bo")
    on_tuesday("12:00")
    tab = signed_in("admin").open_tab("/classes/{own.id}")
    for width in widths[..] + [320 + rng.below(1600)] {
      tab.resize(width, 900)
      expect tab.count(css(".name")) == 4 and read_all(tab, ".person .badge") == ["Disabled"]
      expect_no_sideways_scrolling(tab)
      expect_whole(tab, ".person .badge")

      // A cell would cut what it holds with no ellipsis. On a phone, the text has its own.
      expect not tab.overflows_horizontally(css("td"))
      if width >= 640 {
        expect_whole(tab, ".name")
        if width > 768 { expect_whole(tab, ".table-sort > span") }
        expect not tab.overflows_horizontally(css(".roster :is(th, th *, td *)"))
      }
    }
  })
}
