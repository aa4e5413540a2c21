fn kind_of(spectrum: [u16], pixels: Int) -> Kind {
  var kind = Kind.empty(spectrum.size)
  for _ in 0..pixels { kind.add_pixel(spectrum) }
  kind
}

test "blank pixels make a kind nearly empty, but no dimmer" {
  var kind = kind_of([20, 11], 10)
  expect not kind.is_nearly_empty() and kind.brightness() == 30.0
  kind.add(kind_of([0, 0], 145))
  expect kind.is_nearly_empty() and kind.brightness() == 30.0
}

test "a dim kind passes for a particle, but the particle stands clear of it" {
  (dim, particle) = (kind_of([5, 0], 1000), kind_of([5, 100], 10))
  expect dim.passes_for(particle) and particle.is_clear_of([dim])
  expect not dim.is_like(particle)
}

test "a few stray counts don't explain a bright pixel in their channel" {
  var noise_test = NoiseTest.new(2)
  expect not Guess.of(kind_of([1, 0], 5)).explains([100, 0], edit noise_test)
  expect Guess.of(kind_of([1, 0], 500)).explains([100, 0], edit noise_test)
}

test "a pixel's likeliest kind goes by its spectrum, and then by its brightness" {
  guesses = [kind_of([3, 0], 100), kind_of([0, 3], 100), kind_of([0, 300], 100)].map(Guess.of)
  expect likeliest(guesses, [2, 0]) == 0 and likeliest(guesses, [200, 0]) == 0
  expect likeliest(guesses, [0, 2]) == 1 and likeliest(guesses, [0, 200]) == 2
}

test "kinds with one spectrum are joined, unless one is nearly empty" {
  given = [([u16(0), 50], 30), ([50, 0], 20), ([1, 0], 90), ([90, 0], 20), ([9, 9], 0)]
  joined = merged(given.map(((spectrum, pixels)) => kind_of(spectrum, pixels)))
  expect joined.map(kind => kind.pixels) == [90, 40, 30]
}
