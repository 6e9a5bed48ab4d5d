import ./flow { rewind }

fn scattered(seed: Int) -> (Ice, List<Find>) {
  var rng = random.new(seed)
  ice = Ice(edit rng)
  finds = scatter(ice, edit rng)
  (ice, finds)
}

test "every find is in the ice, in the layer of its year" (seed: u16) {
  (ice, finds) = scattered(seed)
  for find in finds {
    column = ice.column(find.at.x)
    expect top_of_trails < find.at.x < front - 20 * meter
    expect column.surface() + 8 * meter < find.at.y < column.bed() - 2600
    expect ice.year_at(find.at) == find.origin.year
  }
}

test "every find rewinds to its origin" (seed: u16) {
  (ice, finds) = scattered(seed)
  for find in finds {
    start = rewind(ice.snow, find.parcel)
    expect (start.year, start.along) == (find.origin.year, find.origin.along)
    expect ice.depth_at(ice.place(start)) == 0
  }
}

test "a party's things are lost in its own three summers" (seed: u16) {
  (_, finds) = scattered(seed)
  for find in finds {
    first = finds[Int(find.relic.expedition.relics()[0])]
    expect find.origin.year - first.origin.year == Int(find.relic.summer)
    expect (first.origin.year - find.relic.expedition.about).abs() <= 6
  }
}
