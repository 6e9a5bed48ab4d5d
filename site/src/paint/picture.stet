// Puts the parts of the picture together, from the back to the front.
import browser
import ../rules/snow { present }
import ./caves
import ./figure { Pose }
import ./flaws
import ./hollows { Hollow }
import ./light
import ./outdoors
import ./stage { Stage }
import ./strata
import ./tiles { Tiles }
import ./tools { Pen }
import ./valley

pub fn paint(
  stage: Stage,
  edit cache: Tiles,
  light_pen: Pen,
  hollows: [Hollow],
  pose: Pose,
  darkness: F64,
) {
  stage.begin()
  valley.paint_sky(stage)
  if stage.year == F64(present) {
    cache.cover(stage, tile => paint_ground(tile, hollows))
  } else {
    paint_ground(stage, hollows)
  }

  caves.paint_running_water(stage, in_view(stage, hollows))
  figure.paint_explorer(stage, pose)
  light.paint_light(stage, light_pen, pose, darkness)
}

fn in_view(stage: Stage, hollows: [Hollow]) -> List<Hollow> {
  hollows.filter(hollow => stage.camera.shows(hollow.at, 4.5))
}

// This is everything that stays still.
fn paint_ground(stage: Stage, hollows: [Hollow]) {
  stage.begin()
  visible = strata.visible_strata(stage.glacier.ice.snow, stage.section, stage.camera, stage.time())
  outdoors.paint_lake(stage)
  valley.paint_crust(stage)
  stage.pen.save()
  valley.clip_to_ice(stage)
  strata.paint_strata(stage, visible)
  flaws.paint_flaws(stage, visible)
  caves.paint_caves(stage, in_view(stage, hollows), visible)
  stage.pen.restore()
  outdoors.paint_mouths(stage, hollows)
  valley.paint_bedrock(stage)
}
