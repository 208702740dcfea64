import random

fn repeated(runs: [(Int, Int)]) -> List<Int> {
  runs.flat_map(((count, wait)) => List.filled(count, wait))
}

test "it takes 21 waits to outvote those around them, even at an end" {
  (before, after) = each((50, 50), (0, 50), (50, 0))
  own = repeated([(before, 60), (21, 3600), (after, 60)])
  expect usual_waits(own) == own
  expect usual_waits(repeated([(before, 60), (20, 3600), (after, 60)])).all(it => it == 60)
}

test "a nearby median counts just if a third of the waits are within a tenth of it" {
  (close, count, usual) = each((900, 13, 1000), (900, 12, 60), (899, 13, 60))
  uneven = repeated([(20 - count, 100), (count, close), (1, 1000), (20, 1101)])
  expect usual_waits(uneven + List.filled(100, 60))[0] == usual
}

test "a wait that falls between two paces belongs to neither, so it goes by the median of all" {
  (hours, usual) = each((30, 60), (100, 3600))
  expect usual_waits(repeated([(hours, 3600), (1, 2220), (50, 60)]))
    == repeated([(hours, 3600), (1, usual), (50, 60)])
}

fn edges_in(waits: [Int]) -> List<Int> { edges_of_paces(waits, usual_waits(waits)) }

test "a pace lasts from its first wait to its last, whatever lines it lacks" {
  waits = repeated([(30, 3600), (40, 60), (1, 1800), (40, 60), (21, 600), (21, 900)])
  expect edges_in(waits) == [0, 30, 111, 132, 153]
  expect edges_in(repeated([(50, 60), (20, 3600), (50, 60)])) == [0, 120]
}

test "a logger that's only uneven keeps one pace" {
  (least, choices, apart) = each((3, 2, 1), (55, 11, 1), (50, 2, 20), (120, 2, 60), (3000, 1200, 1))
  var rng = random.new(1)
  expect edges_in(List.filled_by(5000, _ => least + apart * rng.below(choices))) == [0, 5000]
  expect edges_in(List.filled_by(5000, i => least + apart * (i % choices))).size == 2
}

test "hourly readings keep their own pace beside a logger that has none" {
  (hourly, ragged) = (List.filled(168, 3600), List.filled_by(2000, i => [60, 300, 900][i % 3]))
  expect edges_in(hourly + ragged + hourly) == [0, 168, 2168, 2336]
}
