import crc
import ./expeditions { Expedition }
import ./ice { front, thickness }
import ./point { meter }
import ./snow { first_year, present }

// A save holds only its glacier's number, with guesses and stations that belong to that glacier. So
// if this stops matching, people's games have changed under them. Mend the code, and not this file.
const released: [u8] = embed "released_glaciers.txt"

// The number, each expedition's first summer, and checksums of the rest.
fn describe(number: Int, glacier: Glacier) -> Text {
  summers = Expedition.all.map(party => "{glacier.find(party.relics()[0]).origin.year}")
  snow = List.filled_by(present - first_year + 1, i => {
    glacier.ice.snow.layer(first_year + i, present).bottom
  })

  parts = [
    ("snow", snow),
    ("ash", glacier.ash.map(band => Int(band.year))),
    ("finds", glacier.finds.flat_map(f => [Int(f.origin.year), f.origin.along, f.at.x, f.at.y])),
    ("tunnels", glacier.tunnels.stations.flat_map(s => [s.parent, s.at.x, s.at.y])),
  ]

  checksums = parts.map(((name, numbers)) => "{name} {checksum(numbers)}")
  "{number}: {summers.join(" ")}, {checksums.join(", ")}"
}

fn checksum(numbers: [Int]) -> Text {
  crc.crc32(0, numbers.map(number => "{number}").join(" ")).hex(8)
}

test "each number still gives the glacier that it was released with" {
  number = each(1..=glacier_count)
  expect describe(number, Glacier(number)) == released.utf8_lossy().lines()[number - 1]
}

test "every glacier's tunnels stay in the ice, and pass each find without melting it out" {
  glacier = Glacier(each(1..=glacier_count))
  stations = glacier.tunnels.stations
  for station in stations {
    column = glacier.ice.column(station.at.x)
    expect 60 * meter < station.at.x <= front
    expect column.surface() - meter < station.at.y < column.bed() - 2 * meter
    expect station.at.is_within(2500, stations[station.parent].at)
    expect not glacier.finds.any(find => find.at.is_within(3200, station.at))
  }

  for find in glacier.finds {
    expect glacier.seen_from(glacier.tunnels.nearest(find.at)).has(find.relic)
    expect glacier.ice.year_at(find.at) == find.origin.year
    expect find.at.y < glacier.ice.column(find.at.x).bed() - 3 * meter
  }
}

test "every layer between a find and its ash is thick enough to count, for 4 m to each side" {
  glacier = Glacier(each(1..=glacier_count))
  for find in glacier.finds {
    (lost, fell) = (find.origin.year, ash.nearest(glacier.ash, find.origin.year).year)
    for year in min(lost, fell)..=max(lost, fell) {
      for aside in -4..=4 {
        expect thickness(glacier.ice, year, find.at.x + aside * meter) >= 90
      }
    }
  }
}

// The proofs are about calls that return, and this sees that each one does.
test "every find in every glacier rewinds to the surface" {
  glacier = Glacier(each(1..=glacier_count))
  for find in glacier.finds {
    start = glacier.ice.place(trace_back(glacier.ice.snow, find.parcel)[0])
    expect start.x == find.origin.along and glacier.ice.depth_at(start) == 0
  }
}

test "a number always gives the same glacier, and the next gives another" {
  expect Glacier(7) == Glacier(7)
  expect Glacier(7).finds != Glacier(8).finds
}
