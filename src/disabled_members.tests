import server/scenarios { TestClient, kill, start }
import ./account { signed_in }
import ./class { Label }
import ./classes { three_classes }
import ./main { play }
import ./people { disable }
import ./requests { asker, cancel, standings }
import ./rosters

with scenarios

// Ann is in Yoga. Bo is in Spin and prefers Yoga, and Cy is behind him with no place.
fn ann_bo_and_cy(yoga: Label, spin: Label) -> (TestClient, TestClient, TestClient) {
  (asker("ann", [yoga]), asker("bo", [yoga, spin]), asker("cy", [yoga]))
}

test "a place passes over a disabled member, who keeps their own, even after a restart" {
  play(() => {
    ((yoga, spin, _), admin) = (three_classes(), signed_in("admin"))
    (ann, _, cy) = ann_bo_and_cy(yoga, spin)
    disable(admin, "bo")
    kill()
    start([])
    cancel(ann)
    expect standings(cy) == ["Yoga held"]
    expect admin.send(Server.rosters.of_class(yoga.id)).waiting.is_empty()
    expect admin.send(Server.rosters.of_class(spin.id)).placed.map(it => "{it.name} {it.rank}")
      == ["bo 2"]
  })
}
