// The explorer's notebook, which gathers the finds by expedition, and in a ledger.
import icons { Icon }
import extra/data_table
import widgets/dialog
import widgets/tabs
import ./diary_page { DiaryPage, TinScore }
import ./leaving { MoveOn }
import ./mode
import ./overlook { WhichGlacier }
import ./portrait { Portrait }
import ./progress
import ./rewinding
import ./rules/expeditions { Expedition, Item, Relic }
import ./rules/ledger
import ./rules/vector { Vector }
import ./sharing { CopyLink }
import ./travel
import ./world

table Part    | title: Str {
  expeditions | "Expeditions"
  ledger      | "Ledger"
}

pub view Notebook(on.close) {
  var part = Part.expeditions

  live lines = ledger.lines(world.glacier, progress.entries)

  <dialog.Sheet side={:right} class="notebook" aria-label="Notebook" on.close={on.close()}>
    <header>
      <div>
        <h2>"Notebook"</h2>
        <small class="score">{ledger.summary(@lines)}</small>
        <small><TinScore/></small>
      </div>
      <button class="ghost icon" aria-label="Close" on.click={on.close()}>
        <Icon name={icons.x}/>
      </button>
    </header>
    <tabs.Tabs
      id="notebook"
      aria-label="Parts of the notebook"
      items={Part.all}
      selected={@part}
      on.select={@part = value}
    >
      view label(tab) { {tab.title} }
    </tabs.Tabs>
    <tabs.Panel id="notebook">
      match @part {
        :expeditions => {
          <Untraced on.leave={on.close()}/>
          for expedition in Expedition.all { <Chapter expedition={expedition}/> }
        }
        :ledger => <Ledger lines={@lines}/>
      }
    </tabs.Panel>
    <footer>
      <small><WhichGlacier/></small>
      <MoveOn/>
      <CopyLink/>
    </footer>
  </dialog.Sheet>
}

view Untraced(on.leave) {
  live waiting = progress.entries.filter(entry => not entry.is_traced)

  fn go_back_to(relic: Relic) {
    mode.enter(:exploring)
    travel.walk_to(Vector.at(world.glacier.find(relic).at))
    on.leave()
  }

  if not @waiting.is_empty() {
    <section>
      <h3>"Still to rewind"</h3>
      <ul>
        for entry in @waiting {
          <li>
            <Portrait item={:relic(entry.relic)}/>
            <b>{entry.relic.heading()}</b>
            <button
              class="small"
              aria-label="Walk to the {entry.relic.title}"
              on.click={go_back_to(entry.relic)}
            >
              "Walk there"
            </button>
          </li>
        }
      </ul>
    </section>
  }
}

view Chapter(expedition: Expedition) {
  live is_known = expedition.relics().any(relic => progress.journal.has_traced(relic))

  <section class="chapter">
    if @is_known {
      <h3 style.color={expedition.color}>{expedition.title}</h3>
      <p class="muted">{expedition.story()}</p>
      <ul>
        for relic in expedition.relics() { <Belonging relic={relic}/> }
      </ul>
      if progress.journal.has_finished(expedition) {
        <blockquote>{expedition.ending()}</blockquote>
        <DiaryPage expedition={expedition}/>
      }
      if progress.has_uncovered(expedition) { <UncoveredTin expedition={expedition}/> }
    } else {
      <h3 class="muted">"An unknown party"</h3>
      <p class="muted">"Somebody crossed the ice in the {expedition.about / 100}00s."</p>
    }
  </section>
}

view Belonging(relic: Relic) {
  if progress.journal.has_traced(relic) {
    <RewindableRow
      item={:relic(relic)}
      name={relic.title}
      heading="{relic.heading()}, {world.glacier.find(relic).origin.year}"
      story={relic.note()}
    />
  } else {
    <li class="missing">
      <Portrait item={:relic(relic)}/>
      <div>
        <b>{relic.heading()}</b>
        <p>
          if progress.journal.has_found(relic) {
            "Found, but not yet rewound."
          } else {
            "Still in the ice."
          }
        </p>
      </div>
    </li>
  }
}

view UncoveredTin(expedition: Expedition) {
  <ul class="uncovered">
    <RewindableRow
      item={:tin(expedition)}
      name="tin of {expedition.title}"
      heading="Their tin, {world.tin(expedition).origin.year}"
      story={expedition.letter()}
    />
  </ul>
}

// A find that has been traced or a tin that has been uncovered, with a button to rewind it again.
view RewindableRow(item: Item, name: Str, heading: Str, story: Str) {
  fn rewind_again() {
    mode.close_sheet()
    match item {
      :relic(relic) => rewinding.start(relic, none)
      :tin(expedition) => rewinding.start_tin(expedition)
    }
  }

  <li>
    <Portrait item={item}/>
    <div>
      <b>{heading}</b>
      <p>{story}</p>
    </div>
    <button class="ghost icon" aria-label="Rewind the {name} again" on.click={rewind_again()}>
      <Icon name={icons.rewind}/>
    </button>
  </li>
}

view Ledger(lines: List<ledger.Line>) {
  live columns = [
    data_table.column("find", "Find", width: 160),
    data_table.column("lost", "Lost", width: 76, numeric: true),
    data_table.column("guess", "You said", width: 100, numeric: true),
    data_table.column("carried", "Carried", width: 92, numeric: true),
    data_table.column("depth", "Depth", width: 84, numeric: true),
  ]
  live table = data_table.table(lines, line => line.find, @columns, is_paged: false)

  <data_table.Table
    table={@table}
    label="Traced finds"
    empty="Rewind a find, and it's entered here."
  >
    view cell(line, field) {
      match field {
        "find" => "{line.find}"
        "lost" => "{line.lost}"
        "guess" => if line.guess is some(year) { "{year}" } else { "–" }
        "carried" => "{line.carried} m"
        else => "{line.depth} m"
      }
    }
  </data_table.Table>
}
