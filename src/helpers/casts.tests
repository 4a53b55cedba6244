// Members whose requests are set up for a chain, which several files' scenes begin with.
import server/scenarios { TestClient }
import ../../share/label { Label }
import ./asking { asker, cancel, standings }
import ./clocks { on_tuesday }
import ./inbox { headlines }

// Ann is in Yoga. Bo is in Spin and prefers Yoga, Cy is in Barre and prefers Spin, and Di has no
// place and is waiting for Yoga and Barre.
pub fn chain_of_four(
  yoga: Label,
  spin: Label,
  barre: Label,
) -> (TestClient, TestClient, TestClient, TestClient) {
  (
    asker("ann", [yoga]),
    asker("bo", [yoga, spin]),
    asker("cy", [spin, barre]),
    asker("di", [yoga, barre]),
  )
}

// Ann is in Yoga. Bo is in Spin and prefers Yoga, and Cy is behind him with no place.
pub fn ann_bo_and_cy(yoga: Label, spin: Label) -> (TestClient, TestClient, TestClient) {
  (asker("ann", [yoga]), asker("bo", [yoga, spin]), asker("cy", [yoga]))
}

// Ann is in Yoga. Bo, who needs 2 hours, is in Spin and prefers Yoga. Di is waiting for Spin.
pub fn ann_bo_and_di(yoga: Label, spin: Label) -> (TestClient, TestClient, TestClient) {
  (asker("ann", [yoga]), asker("bo", [yoga, spin], hours: 2), asker("di", [spin]))
}

// Barre is empty. Bo prefers it, but it's too late to move him out of Yoga, which Di is waiting
// for.
pub fn bo_stuck_in_yoga(yoga: Label, barre: Label) -> (TestClient, TestClient) {
  ann = asker("ann", [barre])
  (bo, di) = (asker("bo", [barre, yoga], hours: 2), asker("di", [yoga]))
  on_tuesday("17:00")
  cancel(ann)
  expect standings(bo) == ["Barre offered", "Yoga held"]
  expect headlines(bo) == ["A place is open in Barre"]
  (bo, di)
}
