// Paints what the explorer knows over the picture, where the dark doesn't dim it.
import ./clues { Clue }
import ./dating
import ./mode
import ./paint/camps
import ./paint/glimmer
import ./paint/items
import ./paint/marks
import ./paint/ruler
import ./paint/stage { Stage }
import ./paint/tools { ramp, xy }
import ./progress
import ./reading
import ./rewinding
import ./rules/ash
import ./rules/companions { Companions }
import ./rules/expeditions { Item, Relic }
import ./rules/finds { Find }
import ./rules/point { to_meters }
import ./rules/track
import ./rules/vector { Vector }
import ./travel
import ./world

pub fn paint(stage: Stage) {
  match mode.current {
    :overlook => if progress.is_finished { paint_tracks(stage) }
    :exploring => {
      paint_clues(stage, clues.today)
      label_lit_ash(stage)
    }
    :map => {
      ruler.paint_ruler(stage)
      marks.paint_footsteps(stage, progress.journal.walked)
      paint_clues(stage, clues.today)
    }
    :dating(relic) => paint_dating(stage, stage.glacier.find(relic))
    :reading => {}
    :rewinding(item) => return paint_rewind(stage, item)
  }

  paint_finds(stage)
  paint_tins(stage)
  marks.paint_beacon(stage, travel.position)

  // This chalk can go over a find or a tin, which mustn't hide it.
  if mode.current == :reading { paint_reading(stage) }
}

fn paint_finds(stage: Stage) {
  for find in stage.glacier.finds {
    at = Vector.at(find.at)
    if not stage.camera.shows(at, 3.0) { continue }
    if progress.journal.has_found(find.relic) {
      items.paint_item(stage, :relic(find.relic), at)
    } else {
      items.paint_shadow(stage, find.relic, at)
    }
  }
}

// A tin that's still buried has no shadow and no glint.
fn paint_tins(stage: Stage) {
  for expedition in progress.journal.tins {
    items.paint_item(stage, :tin(expedition), Vector.at(world.tin(expedition).at))
  }
}

// The way that each find has come, as the reward for tracing them all.
live tracks = world.glacier.finds.map(
  find => rewinding.places(track.trace_back(world.glacier.ice.snow, find.parcel))
)

fn paint_tracks(stage: Stage) {
  for i, line in @tracks {
    marks.paint_trail(stage, line, color: Relic.all[i].expedition.color)
  }
}

fn paint_clues(stage: Stage, shown: [Clue]) {
  for clue in shown {
    glimmer.paint_glimmer(stage, clue.line, clue.expedition.color)
  }
}

fn label_lit_ash(stage: Stage) {
  x = travel.position.x - min(7.0, 0.27 * stage.pixels(stage.camera.size.x))
  for band in stage.glacier.ash {
    distance = (stage.layer_middle(band.year, x).y - travel.position.y).abs()
    opacity = stage.closeness() * (1.0 - ramp(distance, 7.0, 9.5))
    if opacity > 0.0 { marks.paint_ash_label(stage, band, x, opacity) }
  }
}

fn paint_dating(stage: Stage, find: Find) {
  tally = dating.tally else return
  marks.paint_dotted_layer(stage, find)

  // The ash's year goes on the other side of the find, where it hides none of the strokes.
  across = 2.0 * Vector.at(find.at).x - tally.along
  marks.paint_count(stage, tally.band.year, tally.year, tally.along, year_x: across)
}

fn paint_reading(stage: Stage) {
  wall = reading.wall else return
  (year, x) = (wall.chalk.year, F64(wall.chalk.meters))
  ash_year = ash.nearest(stage.glacier.ash, year).year
  marks.paint_reach(stage, Vector.at(wall.explorer))
  marks.paint_count(stage, ash_year, year, x, year_x: x + 0.7 + stage.pixels(36.0))
  marks.paint_chalk_tip(stage, stage.layer_middle(year, x))
}

fn paint_rewind(stage: Stage, item: Item) {
  nearness = 1.0 - ramp(rewinding.year - F64(rewinding.year_lost), 0.0, 1.0)
  at = rewinding.position()
  if nearness > 0.0 {
    camps.paint_camp(stage, item.expedition(), to_meters(rewinding.parcels[0].along), nearness)
  }

  if rewinding.has_surfaced and item is :relic(relic) { paint_companions(stage, relic) }
  marks.paint_trail(stage, rewinding.trail())

  // On the surface, it rests on the snow and isn't half sunk in it.
  items.paint_item(stage, item, at - xy(0.0, 0.35 * nearness), least_size: 36.0)
}

// The ice carries the rest of the expedition's things too.
fn paint_companions(stage: Stage, relic: Relic) {
  shown = Companions(stage.glacier, progress.journal, relic, stage.time())
  paint_clues(stage, clues.along(shown.stretches))
  for thing in shown.things {
    items.paint_item(stage, :relic(thing.relic), stage.section.place(thing.spot))
  }
}
