// The faults that a scene simulates.
import sim { FaultKind }

// One simulation can't try every fault in a scene this long. Leaving out each half in turn does.
pub fn half_of_the_faults() -> List<FaultKind> {
  wants_stops = each(true, false)
  FaultKind.all.filter(
    kind => wants_stops == (kind is :crash | :process_crash | :power_loss | :torn_power_loss)
  )
}
