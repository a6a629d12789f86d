// A tuning as a plain list, for tests.
import ./channels { Channel }
import ./tuning { Tuning }

pub fn channels_of(tuning: Tuning) -> List<Channel?> {
  List.filled_by(tuning.size(), id => tuning.channel(id))
}
