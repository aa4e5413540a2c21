// A kind with these mean counts in its first channels, and none in the rest.
fn kind_of(means: [Int], pixels: Int = 100) -> Kind {
  var totals = means.map(mean => mean * pixels)
  totals.grow_to(20, 0)
  Kind { totals, pixels }
}

fn axes_of(all: [Layer]) -> List<Vector> { for_layers(all, List.filled(20, 1.0)) }

test "a layer's axes owe nothing to a later one, however bright that is" {
  found = axes_of([[kind_of([30]), kind_of([0, 30])], [kind_of([0, 30, 60_000])]])
  expect found.size == 3 and found[0][2] == 0.0 and found[1][2] == 0.0
}

test "a mixture of other kinds gets no axis" {
  (one, other, mixed) = (kind_of([900]), kind_of([0, 900]), kind_of([300, 600]))
  expect axes_of([[one, other, mixed]]).size == 2
  expect axes_of([[one, other], [mixed]]).size == 2
}

test "dim kinds start with their sum, and bright ones with the strongest" {
  (dose, ratio) = each((10, 0.5), (1000, 0.0))
  first = axes_of([[kind_of([dose], 200), kind_of([0, dose], 100)]])[0]
  expect (first[1] / first[0] - ratio).abs() < 1e-9
}

test "a blank first layer gets an axis of zeros" {
  found = axes_of([[kind_of([])], [kind_of([30])]])
  expect found.size == 2 and found[0].all(x => x == 0.0)
}

test "a layer with too many kinds leaves out its weakest, and describes the others" {
  found = axes_of([List.filled_by(18, i => kind_of(List.filled(i, 0) + [1000 - 50 * i]))])
  expect found.size == 16 and found.all(axis => axis[16..].all(x => x == 0.0))
}
