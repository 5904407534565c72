import random

const area = Area { first: Point { x: 0, y: 0 }, last: Point { x: 3, y: 3 } }

test "pages list each painter once, in byte order, in whatever order they're met" (seed: u8) {
  var rng = random.new(seed), history = History(), counts = Map<Text, Int>()
  for revision in 1..500 {
    painter =
      Name.of("{["-", "7", "_", "a"][rng.below(4)]}{rng.below(70)}") else panic("not a name")
    point = Point { x: rng.below(4), y: rng.below(4) }
    history.add_stroke(revision, Mark { painter, time: Moment.epoch(), color: 1 }, [point])
    counts.increment(painter)
  }

  names = counts.keys().sorted_by(name => copy name.bytes)
  var after = ""
  for page in names.chunks(100) {
    var found = Survey(Query { area, from: Moment.epoch(), until: Moment.epoch(), after })
    for x in area.columns() { found = found.with_column(history, x) }
    expect found.tallies.keys() == page
    expect found.tallies.values().map(tally => tally.marks)
      == page.filter_map(name => counts.get(name))
    after = page[page.size - 1]
    expect (found.first_left_out is none) == (names.last() == after)
  }
}
