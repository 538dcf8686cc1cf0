// The yard that's being planned.
import ../rules/examples { Example }
import ../rules/yard { Yard }

pub var yard = Example.still_house.yard()

pub fn commit(yard: Yard) { @yard = yard }
