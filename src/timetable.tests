import test_tabs
import server/scenarios { anonymous }
import ./account { joined }
import ./main { play }

test "a new studio's timetable is empty, and only members may see it" with scenarios, test_tabs {
  play(() => {
    expect joined("ann").open_tab("/").is_visible("No classes have been published yet.")
    expect anonymous().send(Server.timetable.upcoming()) fails e and e.kind is :signed_out
  })
}
