// The machines that need air, in the order that they get it.

pub data Queue {
  served: List<Size> = [],   // Those that the last plan served.
  waiting: List<Size> = [],  // The others, oldest first.
  // All of them, by when they began to need air.
  arrivals: List<Size> = [],
  // Those that have been switched on, without air, for the plant's whole patience.
  overdue: List<Size> = [],
  // The one that the last plan held air for.
  held_for: Size? = none,
  // The idle, marked machines' gates that the last plan had yet to close, oldest first.
  shutting: List<Size> = [],
}

pub fn Queue.in_need(self) -> List<Size> { @served + @waiting }

// The overdue machines and all that arrived before any of them, earliest first.
pub fn Queue.up_to_last_overdue(self) -> [Size] {
  last = @arrivals.find_last_where(machine => @overdue.has(machine)) else return []
  @arrivals[..=last]
}
