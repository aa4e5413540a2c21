// What the sizes that are measured in a pass have to do with those of complete files.

part of selection

proof fn rivals_decide(scan: Raw, totals: [Int], model: Model, sets: [List<Int>]) {
  spec count = model.basis.size

  require sets == rival_sets(count)

  claim each_spectrum_pays(scan, totals, model) == every chosen in sets {
    file_size(scan, totals, model) < size_keeping(scan, totals, model, chosen)
  }

  prove every dropped in 1..count { sets[dropped - 1] == range_list(0, count).without(dropped) }

  // The set that stops one short is also the one that lacks the last spectrum.
  prove every chosen in 1..count {
    sets[if chosen == count - 1 { count - 2 } else { count - 2 + chosen }]
      == range_list(0, count)[..chosen]
  }
}

spec fn has_sizes(
  scan: Raw,
  totals: [Int],
  model: Model,
  sets: [List<Int>],
  limit: Int,
  sizes: [Int],
  tiles: Int,
) -> Bool {
  sizes.size == sets.size and every i, chosen in sets {
    is_enough_of(sizes[i], part_keeping(scan, totals, model, chosen, tiles), limit)
  }
}

spec fn part_keeping(scan: Raw, totals: [Int], model: Model, chosen: [Int], tiles: Int) -> Int {
  if model.keeping(chosen) returns rival { return size_up_to(scan, totals, rival, tiles) }
  0
}

spec fn tile_keeping(counts: [u16], model: Model, chosen: [Int]) -> Int {
  if model.keeping(chosen) returns rival { return writing.tile_size(counts, rival) }
  0
}
