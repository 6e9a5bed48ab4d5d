// Puts the parts of the picture together, from the back to the front.
import browser
import ./flaws
import ./stage { Stage }
import ./strata
import ./valley

pub fn paint(stage: Stage) {
  stage.use_meters()
  stage.pen.line_cap = :round
  stage.pen.line_join = :round
  visible = strata.visible_strata(stage)

  valley.paint_sky(stage)
  stage.pen.save()
  valley.clip_to_ice(stage)
  strata.paint_strata(stage, visible)
  flaws.paint_flaws(stage, visible)
  stage.pen.restore()
  valley.paint_crust(stage)
  valley.paint_bedrock(stage)
}
