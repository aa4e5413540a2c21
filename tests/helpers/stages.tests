// Runs packing up to one of its stages, or from one, for the tests that look inside it.

import ../../src/bands { Bands }
import ../../src/census
import ../../src/edges { KeptBand }
import ../../src/layers { Layer }
import ../../src/materials
import ../../src/mixture { Model }
import ../../src/passes { Scan }
import ../../src/power { Directions }
import ../../src/sample as samples { Sample }
import ../../src/writing
import ./cubes { Cube }

pub fn sample_of(cube: Cube) -> Sample {
  var sample = Sample.new(cube.shape)
  sample.add(cube.counts)
  sample
}

pub fn layers_of(cube: Cube) -> List<Layer> {
  var scan = Scan.new(cube.shape)
  sample = sample_of(cube)
  counted = census.run(edit scan, (first, edit counts) => cube.read(first, edit counts), sample)
  layers.arrange(cube.shape, counted)
}

pub fn directions_of(cube: Cube) -> Directions {
  var scan = Scan.new(cube.shape)
  (totals, sample) = (cube.totals(), sample_of(cube))
  materials.find(edit scan, (first, edit counts) => cube.read(first, edit counts), totals, sample)
}

// Returns all 16 spectra that the size rule chooses from. The layers' come first, and power
// iteration finds the rest.
pub fn model_of(cube: Cube, named: [KeptBand] = []) -> Model {
  Model.new(directions_of(cube), Bands.new(cube.shape, named))
}

// Returns the file that's written for a given basis.
pub fn file_with(cube: Cube, model: Model) -> List<u8> {
  var scan = Scan.new(cube.shape), file = List<u8>()
  _ = writing.write_file(
    edit scan,
    (first, edit counts) => cube.read(first, edit counts),
    bytes => file.extend(bytes),
    cube.totals(),
    model,
  )

  file
}

// Writes the file without each of the model's later spectra, and without all from that one on, and
// expects each to be larger than `size`. Only the real writer will do, since a shortcut can share a
// mistake with the code that chose the model.
pub fn expect_each_spectrum_pays(cube: Cube, model: Model, size: Int) {
  all = List.filled_by(model.basis.size, i => i)
  for dropped in all[1..] {
    expect file_with(cube, model.keeping(all.filter(i => i != dropped))).size > size
    expect file_with(cube, model.keeping(all[..dropped])).size > size
  }
}
