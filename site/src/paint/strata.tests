import ../rules/glacier { Glacier, glacier_count }
import ../rules/track
import ./tools { xy }

test "through a rewind, the stripe that's painted round a find is the one of its year" {
  glacier = Glacier(each(1, 37))
  (snow, cut) = (glacier.ice.snow, Section(glacier.ice))
  for find in glacier.finds {
    parcels = track.trace_back(snow, find.parcel)
    for i in 0..parcels.size - 1 by 7 {
      for part in [0.0, 0.4, 0.99] {
        time = Instant.near(F64(parcels[i].year) + part)
        at = cut.place(track.spot_on(parcels, time))
        camera = Camera { center: at, scale: 40.0, size: xy(400.0, 400.0) }
        round_it = visible_strata(snow, cut, camera, time).filter(stratum => {
          cut.level(at.x, stratum.top) <= at.y < cut.level(at.x, stratum.bottom)
        })

        expect round_it.map(stratum => stratum.year) == [find.origin.year]
      }
    }
  }
}

test "the painted layers are within two centimeters of the true ones" {
  glacier = Glacier(each(1..=glacier_count))
  cut = Section(glacier.ice)
  for find in glacier.finds {
    expect cut.level(F64(find.at.x) / 1000.0, find.parcel.burial)
      .is_near(F64(find.at.y) / 1000.0, 0.02)
  }
}
