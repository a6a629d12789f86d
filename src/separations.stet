// How far apart the network says that pairs of antennas have to be.
import ./channels { Gap }
import ./roster { Id }

pub data Separation { first: Id, second: Id, gap: Gap }
