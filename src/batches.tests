// Separations as plain lists, for tests.
import ./separations { Batch, Packer, Separation }

pub fn packed(separations: [Separation]) -> List<Batch> {
  var packer = Packer {}
  for separation in separations { packer.push(separation) }
  packer.finish()
}

pub fn unpacked(batches: [Batch]) -> List<Separation> {
  batches.flat_map(batch => List.filled_by(batch.size, row => batch.get(row)))
}
