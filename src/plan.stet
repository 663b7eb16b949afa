// The large part of a job, which is stored apart from it.
import ./drawing { Layer }
import ./meter { Meter }

// The meter is saved, and not worked out again, so that neither new settings nor a new release can
// change what a job costs.
pub data Plan { layers: List<Layer>, meter: Meter }

// A list that's read from the disk may have room for twice its items, and a copy has none to spare.
// So a plan is copied as it's loaded, or a server could need twice the memory once it's restarted.
pub Plan is StandIn {
  fn stand_in(self) -> SavedPlan { SavedPlan { layers: @layers, meter: @meter } }

  fn from_stand_in(take saved: SavedPlan) -> Plan? {
    Plan { layers: copy saved.layers, meter: copy saved.meter }
  }
}

pub data SavedPlan { layers: List<Layer>, meter: Meter }
