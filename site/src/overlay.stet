// Paints what the explorer knows over the picture, where the dark doesn't dim it.
import ./paint/relics
import ./paint/stage { Stage }
import ./progress
import ./rules/vector { Vector }

pub fn paint(stage: Stage) {
  for find in stage.glacier.finds {
    at = Vector.at(find.at)
    if not stage.camera.shows(at, 3.0) { continue }
    if progress.journal.has_found(find.relic) {
      relics.paint_relic(stage, find.relic, at)
    } else {
      relics.paint_shadow(stage, find.relic, at)
    }
  }
}
