// The yard that's being planned.
import ../rules/examples { Example }

pub var yard = Example.still_house.yard()
