import widgets/dialog
import widgets/tooltips
import ./address
import ./chart { Chart }
import ./chimes
import ./commands { Help }
import ./dating { DatingPanel }
import ./keyboard
import ./mode
import ./notebook { Notebook }
import ./overlook { Overlook }
import ./progress
import ./prompt { Prompt, Whereabouts }
import ./reading { WallPanel }
import ./rewind_panel { RewindPanel }
import ./rules/links
import ./scene { Scene }
import ./sharing { BrowserCopier, Copier }
import ./toolbar { Toolbar }
import ./world

with Copier = BrowserCopier {}

// Every change to the save goes through the one function that applies the journal's rules.
claim never uses Storage.set except [progress.record, chimes.toggle]

// A notebook that has anything in it is only emptied after a yes.
claim before progress.record(_, change) {
  if change is :leave(_, some(_)) { dialog.confirm returned true }
}

// A rewind gives a find's year away, so it only begins once the journal has been told its guess.
claim before mode.enter(next) {
  if next is :rewinding(:relic(shown)) { progress.trace(relic: shown) returned _ }
}

// A tin's rewind shows where it lies, so it only begins once the journal has that tin.
claim before mode.enter(next) {
  if next is :rewinding(:tin(party)) { progress.has_uncovered(party) returned true }
}

// The save only follows a link that names a glacier, and only to that glacier.
claim before progress.record(_, change) {
  if change is :leave(:linked(number), _) { links.named_by(_) returned some(number) }
}

// All that's copied is the page's address with a glacier's number.
claim before Copier.write(text) {
  any address.of_page() returned page { links.link_to(page, _) returned text }
}

view Page() {
  <main class="dark" on.keydown={commands.press_key(event)} on.keyup={keyboard.release(event)}>
    <Scene key={world.number}/>
    if mode.current is :exploring | :map { <Toolbar/> }
    match mode.current {
      :overlook => <Overlook/>
      :exploring => {
        <Whereabouts/>
        <Chart/>
        <Prompt/>
      }
      :map => <MapCaption/>
      :dating(relic) => <DatingPanel find={world.glacier.find(relic)}/>
      :reading => <WallPanel/>
      :rewinding(item) => <RewindPanel item={item}/>
    }
    if mode.sheet == :notebook { <Notebook on.close={mode.close_sheet()}/> }
    if mode.sheet == :help { <Help on.close={mode.close_sheet()}/> }
    <dialog.ConfirmDialog/>
    <tooltips.Tooltips/>
  </main>
}

view MapCaption() {
  <div class="prompt">
    <p class="panel advice">
      "Pick any place to walk there. " <span class="narrow-only">"Drag to see more. "</span>
      "White lines show where you've been, and each colored stretch hides something."
    </p>
  </div>
}
