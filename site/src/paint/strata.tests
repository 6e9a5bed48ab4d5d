import ../rules/glacier { Glacier }
import ../rules/track
import ./tools { xy }

test "at every moment of a rewind, a find is drawn inside the stripe of its year" {
  glacier = Glacier(each(1, 37))
  (snow, cut) = (glacier.ice.snow, Section(glacier.ice))
  for find in glacier.finds {
    parcels = track.trace_back(snow, find.parcel)
    for i in 0..parcels.size - 1 by 7 {
      for part in [0.0, 0.4, 0.99] {
        (x, burial) = parcels[i].toward(parcels[i + 1], part)
        at = xy(x, cut.level(x, burial))
        camera = Camera { center: at, scale: 40.0, size: xy(400.0, 400.0) }
        shown = visible_strata(snow, cut, camera, F64(parcels[i].year) + part)
        round_it =
          shown.filter(stratum => cut.level(x, stratum.top) <= at.y < cut.level(x, stratum.bottom))
        expect round_it.map(stratum => stratum.year) == [find.origin.year]
      }
    }
  }
}

test "the painted layers are within two centimeters of the true ones" {
  glacier = Glacier(each(1, 37))
  cut = Section(glacier.ice)
  for find in glacier.finds {
    expect cut.level(F64(find.at.x) / 1000.0, find.parcel.burial)
      .is_near(F64(find.at.y) / 1000.0, 0.02)
  }
}
