import ./ice { front }
import ./point { meter }

test "every glacier's tunnels stay in the ice, and pass each find without melting it out" {
  glacier = Glacier(each(1..=glacier_count))
  stations = glacier.tunnels.stations
  for station in stations {
    column = glacier.ice.column(station.at.x)
    expect 60 * meter < station.at.x <= front
    expect column.surface() - meter < station.at.y < column.bed() - 2 * meter
    expect station.at.is_within(2500, stations[station.parent].at)
    expect not glacier.finds.any(find => find.at.is_within(3200, station.at))
  }

  for find in glacier.finds {
    expect glacier.seen_from(glacier.tunnels.nearest(find.at)).has(find.relic)
    expect glacier.ice.year_at(find.at) == find.origin.year
  }
}

test "a number always gives the same glacier, and the next gives another" {
  expect Glacier(7) == Glacier(7)
  expect Glacier(7).finds != Glacier(8).finds
}
