// Puts the parts of the picture together, from the back to the front.
import browser
import ./caves
import ./figure { Pose }
import ./flaws
import ./hollows { Hollow }
import ./light
import ./stage { Stage }
import ./strata
import ./tools { Pen }
import ./valley

pub fn paint(stage: Stage, light_pen: Pen, hollows: [Hollow], pose: Pose) {
  stage.use_meters()
  stage.pen.line_cap = :round
  stage.pen.line_join = :round
  paint_landscape(stage, hollows)
  figure.paint_explorer(stage, pose)
  light.paint_light(stage, light_pen, pose, 1.0)
}

fn paint_landscape(stage: Stage, hollows: [Hollow]) {
  visible = strata.visible_strata(stage)
  valley.paint_sky(stage)
  valley.paint_crust(stage)
  stage.pen.save()
  valley.clip_to_ice(stage)
  strata.paint_strata(stage, visible)
  flaws.paint_flaws(stage, visible)
  caves.paint_caves(stage, hollows.filter(hollow => stage.camera.shows(hollow.at, 4.0)), visible)
  stage.pen.restore()
  valley.paint_bedrock(stage)
}
