// A party's page about its tin, and the score of the search, wherever they're shown.
import ./progress
import ./rules/diary
import ./rules/expeditions { Expedition }
import ./world

pub view DiaryPage(expedition: Expedition) {
  page = diary.page_for(progress.journal, world.tin(expedition)) else return

  <div class="diary">
    <small>"From their diary"</small>
    <p>
      "In our last summer we buried a tin, {page.meters_from_head} m from the head of the glacier."
    </p>
    if page.working is some(chalk) {
      <p class="working">"Try {chalk.meters} m along, in the layer of {chalk.year}."</p>
    }
  </div>
}

pub view TinScore() {
  if diary.score(progress.journal) is some(score) { <span class="tin-score">{score}</span> }
}
