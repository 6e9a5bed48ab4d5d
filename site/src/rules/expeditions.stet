// The people who crossed the glacier, and what they lost there. All of them are invented.
import json { Json }
import ./snow { Year }

// Each glacier moves an expedition a few years from `about`, so the stories name no dates.
pub table Expedition | title: Str               | about: Year | color: Literal {
  station            | "Station Kestrel"        | 1988        | "#ff9d66"
  film               | "The Aurora Picture Co." | 1926        | "#f58fc4"
  ascent             | "Miss Harrow's Ascent"   | 1868        | "#9be58a"
  survey             | "The Aldous Survey"      | 1806        | "#ffd966"
  bell               | "The Bell Carriers"      | 1740        | "#c9b0ff"
}

pub Expedition is Json

pub table Expedition.story(self) -> Str {
  :station => "Two drillers spent three summers in a hut on the ice, boring toward the bed."
  :film    => "A film crew came up to shoot The Snow Queen, with eleven mules and no script."
  :ascent  => "The Alpine Society wouldn't admit her, so Edith Harrow went up without it."
  :survey  => "Captain Aldous was sent to map the glacier, and could not get it to hold still."
  :bell    => "When the ice came for their barley, a village climbed up to ask it to stop."
}

// This is told once all of an expedition's things have been traced.
pub table Expedition.ending(self) -> Str {
  :station => "They never reached the bed. The game went on by post for thirty years."
  :film    => "The film was never shown. The queen married the mule driver, and stayed."
  :ascent  => "She reached the top, and left her card there. The Society found it a year later."
  :survey  => "He was dismissed for his errors. They were the first measurement of the flow."
  :bell    => "The ice stopped at the chapel wall. The door has not been locked since."
}

// This is in the tin that it buried in its last summer.
pub table Expedition.letter(self) -> Str {
  :station => "The drill is stuck and the coffee is gone. If you meet Tomas, it's his move. —Ines"
  :film    => "To our audience: in the last reel, the queen thaws. We hope you liked it. —The cast"
  :ascent  => "To the next woman up: they'll say it can't be done. Start early. —Edith Harrow"
  :survey  => "Sirs, if you find this anywhere but where I left it, you owe me an apology. —Aldous"
  :bell    => "To the ice: take the barley if you must, but leave us the chapel. —The village"
}

// `summer` counts from the first of its expedition's summers. They're listed in the story's order.
pub table Relic | expedition: Expedition | summer: u8 | title: Str {
  mug           | :station               | 0          | "enamel mug"
  cassette      | :station               | 1          | "cassette tape"
  goggles       | :station               | 1          | "snow goggles"
  knight        | :station               | 2          | "chess knight"
  camera        | :film                  | 0          | "box camera"
  record        | :film                  | 0          | "gramophone record"
  crown         | :film                  | 1          | "paste crown"
  reel          | :film                  | 2          | "film reel"
  teapot        | :ascent                | 0          | "teapot"
  mitten        | :ascent                | 1          | "red mitten"
  watch         | :ascent                | 2          | "pocket watch"
  axe           | :ascent                | 2          | "ice axe"
  compass       | :survey                | 0          | "brass compass"
  spyglass      | :survey                | 1          | "spyglass"
  spectacles    | :survey                | 2          | "spectacles"
  ink           | :survey                | 2          | "ink bottle"
  clog          | :bell                  | 0          | "wooden shoe"
  lantern       | :bell                  | 0          | "horn lantern"
  handbell      | :bell                  | 1          | "hand bell"
  chapel_key    | :bell                  | 2          | "chapel key"
}

pub Relic is Json

pub table Relic.note(self) -> Str {
  :mug        => "Ines set it down on the first morning, to help unload the drill. It snowed."
  :cassette   => "The only tape in the hut. Tomas always swore that it was an accident."
  :goggles    => "Blown off the hut's roof, on the day that the drill stuck fast."
  :knight     => "Knocked from the board as they packed to leave, with Ines two moves from mate."
  :camera     => "It holds six pictures of a mule, and one of a thumb."
  :record     => "A waltz, played on the ice to keep forty frozen extras dancing."
  :crown      => "The Snow Queen threw it at the director, and missed."
  :reel       => "The last reel, and the only copy. It rolled for a very long way."
  :teapot     => "Her first try ended here, in fog. She made tea, and turned back."
  :mitten     => "Knitted by her sister, who had begged her not to try a second time."
  :watch      => "It stopped at ten past four, on the morning of the third try."
  :axe        => "Left standing in the snow on the way down. She had no more use for it."
  :compass    => "Dropped while he planted a row of stakes, perfectly straight."
  :spyglass   => "Through this he saw, the next summer, that his row of stakes had bent."
  :spectacles => "He blamed these, and measured it all again without them."
  :ink        => "It froze halfway through a letter that began, “Sirs, the ground is moving.”"
  :clog       => "A child's. She was told to stay at home, and was carried the rest of the way."
  :lantern    => "They kept watch by it all night, and heard the ice groan under them."
  :handbell   => "They came back, and rang it at the ice until the priest's arm gave out."
  :chapel_key => "At last they left this on the snow, so that the glacier needn't break the door."
}

pub fn Relic.heading(self) -> Text { @title[..1].upper_ascii() + @title[1..] }

// Anything that can be drawn and rewound. A tin isn't one of the twenty relics.
pub type Item = relic(Relic) | tin(Expedition)

pub fn Item.expedition(self) -> Expedition {
  match self {
    :relic(relic) => relic.expedition
    :tin(expedition) => expedition
  }
}

pub fn Item.heading(self) -> Text {
  if self is :relic(relic) { relic.heading() } else { "Buried tin" }
}

pub fn Expedition.relics(self) -> List<Relic> {
  claim result.size == 4

  Relic.all.filter(relic => relic.expedition == self)
}

expect Expedition.all.all(expedition => expedition.relics().size == 4)
