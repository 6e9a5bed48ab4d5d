@import "stet/look";

@palette { color: #f4c46a; gray: cool }

:root {
  --font-heading: "Iowan Old Style", "Palatino Linotype", Palatino, Georgia, "Liberation Serif", serif;
  --font-size: 15px;
  --radius: 10px;
  --night: #07142b;
  --frost: #eaf6ff;
  --haze: #a9c3e0;
  --lamp: #f4c46a;
  --edge: rgb(170 215 255 / 0.2);
}

body { margin: 0; background: var(--night) }

main.dark {
  --background: var(--night);
  --foreground: var(--frost);
  --card: #0b1c3a;
  --popover: #0b1c3a;
  --muted: #14294d;
  --muted-foreground: var(--haze);
  --secondary: #1b3662;
  --accent: #244678;
  --input: rgb(170 215 255 / 0.45);
  --border: var(--edge);
  --primary: var(--lamp);
  --primary-foreground: #241800;
  position: fixed;
  inset: 0;
  overflow: hidden;
  color: var(--frost);
}

h1, h2, h3 { font-family: var(--font-heading); font-weight: 500; letter-spacing: 0 }
h1, h2, h3, p { margin: 0 }
small { color: var(--haze) }

#glacier {
  position: absolute;
  inset: 0;
  width: 100%;
  height: 100%;
  touch-action: none;
  cursor: crosshair;
}

.panel {
  padding: 1rem 1.25rem;
  border: 1px solid var(--edge);
  border-radius: 16px;
  background: rgb(7 20 43 / 0.88);
  box-shadow: 0 12px 40px rgb(0 6 24 / 0.45);
  pointer-events: auto;
  animation: rise 0.35s ease-out;
}

@keyframes rise { from { opacity: 0; translate: 0 0.75rem } }

.portrait { flex: none; width: 3rem; height: 3rem }

/* While exploring */

.whereabouts {
  position: absolute;
  top: 1rem;
  left: 1rem;
  max-width: calc(100% - 6rem);
  padding: 0.5rem 1rem 0.6rem;
  pointer-events: none;
}
.distances { display: flex; flex-wrap: wrap; align-items: baseline; gap: 0 0.55rem }
.depth { font: 1.5rem/1.2 var(--font-heading) }
.distances .along { font: 0.95rem/1.2 var(--font-heading) }
.age { color: var(--haze); font-size: 0.9rem }
.whereabouts button { margin-block: 0.45rem 0.2rem; pointer-events: auto }

.prompt {
  position: absolute;
  inset: auto 1rem 1.25rem;
  display: grid;
  justify-items: center;
  gap: 0.5rem;
  pointer-events: none;
}
.advice { max-width: 27rem; padding-block: 0.6rem; text-align: center; pointer-events: none }
.sighting { display: flex; align-items: center; gap: 1rem; padding-block: 0.75rem }
.sighting h2 { font-size: 1.35rem; line-height: 1.1 }

.toolbar { position: absolute; top: 1rem; right: 1rem; display: flex; gap: 0.15rem; padding: 0.35rem }

@media (max-width: 560px) {
  .toolbar { flex-direction: column; align-items: center }
  .toolbar .traced { display: none }
  .toolbar button { padding-inline: 0; aspect-ratio: 1 }
}

.chart { position: absolute; bottom: 1.25rem; left: 1rem; width: min(19rem, 24vw); padding: 0.5rem; cursor: zoom-out }
.chart svg { display: block; width: 100%; height: auto }
@media (max-width: 899px) { .chart { display: none } }

/* The panel for dating, reading the wall and rewinding. lens.stet leaves room for it. */

.side {
  position: absolute;
  inset: auto 0.5rem 0.5rem;
  display: grid;
  grid-template-columns: minmax(0, 1fr);
  gap: 0.7rem;
  max-height: calc(46% - 0.5rem);
  padding: 0.8rem 1rem 1rem;
  overflow: auto;
  line-height: 1.45;
}
.side header { display: flex; align-items: center; gap: 0.9rem }
.side header .end { align-self: start; margin-inline-start: auto }
.side h2 { font-size: 1.5rem; line-height: 1.1 }
.side strong { color: var(--lamp) }

@media (min-width: 700px) {
  .side {
    inset: 0 20px 0 auto;
    gap: 1.1rem;
    width: 370px;
    height: fit-content;
    max-height: calc(100% - 1rem);
    margin-block: auto;
    padding: 1.4rem;
  }
  .side .portrait { width: 4.25rem; height: 4.25rem }
}

.counter { display: flex; align-items: center; gap: 0.5rem }
.counter p { margin-inline-start: 0.4rem; color: var(--haze) }
.side header .count { margin-top: 0.2rem; color: var(--lamp) }
.miss span { display: block; animation: rise 0.35s ease-out }

/* A low window has no room under the arrows for "Cut here", so it goes beside them. */
@media (max-width: 699px) and (max-height: 600px) { .side.wall > .muted { display: none } }
@media (min-width: 480px) and (max-width: 699px) and (max-height: 600px) {
  .side.wall { grid-template-columns: auto 1fr }
  .side.wall header { grid-column: 1 / -1 }
}

.guess { display: grid; grid-template-columns: 1fr auto; align-items: end; gap: 0.4rem 0.6rem }
.guess button { align-self: end }
.guess p { grid-column: 1 / -1; font-size: 0.9rem }

blockquote {
  margin: 0;
  padding: 0;
  border: 0;
  color: var(--frost);
  font: italic 1.15rem/1.35 var(--font-heading);
}
.side footer { display: flex; align-items: center; gap: 0.9rem }
.side footer input { flex: 1; min-width: 0 }

.calendar {
  position: absolute;
  inset: 0.75rem 0 auto;
  width: fit-content;
  margin-inline: auto;
  padding: 0.12em 0.4em;
  border-radius: 16px;
  background: rgb(7 20 43 / 0.6);
  font: clamp(2.2rem, 8vmin, 4.5rem)/1 var(--font-heading);
  font-variant-numeric: lining-nums tabular-nums;
  pointer-events: none;
}
@media (min-width: 700px) { .calendar { inset: 1.75rem 400px auto 0 } }
.companions { display: grid; gap: 0.6rem }

/* A page of a party's diary */

.diary { display: grid; gap: 0.1rem; padding: 0.45rem 0.8rem 0.55rem; border-radius: 4px; background: #f3e7c9; color: #3a2a17 }
.diary small { color: #6d5636 }
.diary p { font: italic 1.05rem/1.3 var(--font-heading) }
.diary .working { margin-top: 0.3rem; color: #9c2f1c; font-style: normal }
.tin-score { display: block }

/* The notebook */

dialog.notebook { width: min(36rem, 100vw); max-width: none }
dialog > header { display: flex; align-items: start; justify-content: space-between; gap: 1rem }
dialog h2 { font-size: 1.7rem }
.notebook section { display: grid; gap: 0.5rem; padding-block: 1.1rem }
.notebook section + section { border-top: 1px solid var(--edge) }
.notebook h3 { font-size: 1.3rem }
.notebook ul { display: grid; gap: 0.7rem; margin: 0.3rem 0; padding: 0; list-style: none }
.notebook li { display: flex; align-items: center; gap: 0.9rem; margin: 0 }
.notebook li button { flex: none; margin-inline-start: auto }
.notebook li p { color: var(--haze); line-height: 1.35 }
.notebook .portrait { padding: 0.3rem; width: 3.4rem; height: 3.4rem; border-radius: 12px; background: #2a62a6 }
.notebook .missing { color: var(--haze) }
.notebook .missing .portrait { background: #142c55 }
.notebook .missing path { filter: brightness(0); opacity: 0.5 }
.notebook > footer { display: flex; flex-wrap: wrap; align-items: center; justify-content: start; margin-top: 1rem }
.notebook > footer small { flex: 1 }
@media (max-width: 420px) { .notebook > footer small { flex-basis: 100% } }

/* What came of "Copy link". It takes no room while it's empty, but a screen reader still has it. */

.copy-outcome { flex-basis: 100%; grid-column: 1 / -1; min-width: 0; color: var(--lamp) }
.copy-outcome:empty { position: absolute }
.copy-outcome p { scroll-margin-block: 1rem }
.shown-link { display: block; color: var(--frost); font: 0.9rem/1.3 var(--font-sans); overflow-wrap: anywhere; user-select: all }

/* The overlook */

.overlook {
  position: absolute;
  inset: 0;
  display: grid;
  align-content: space-between;
  justify-items: center;
  padding: 4vh 1.25rem 5vh;
  overflow: hidden auto;
  background: linear-gradient(transparent 70%, rgb(9 13 28 / 0.8) 84%);
  text-align: center;
}
@media (max-height: 560px) {
  .overlook { background: linear-gradient(rgb(9 13 28 / 0.5), transparent 30% 48%, rgb(9 13 28 / 0.85) 68%) }
}
.overlook h1 {
  font-size: clamp(2rem, min(11vw, 10vh), 5rem);
  line-height: 1.05;
  text-shadow: 0 2px 30px rgb(8 16 46 / 0.6);
  text-wrap: balance;
}
.overlook hgroup { position: relative }
.overlook hgroup p {
  margin: 0;
  color: var(--frost);
  font: clamp(1rem, 2.6vh, 1.25rem)/1.2 var(--font-heading);
  text-shadow: 0 1px 12px rgb(8 16 46 / 0.8);
}
.invitation { display: grid; gap: 1.1rem; max-width: 42rem }
.invitation p { font: clamp(1rem, 2.6vh, 1.25rem)/1.45 var(--font-heading); text-wrap: balance }
.invitation :is(.unread, .bad-link) { color: var(--lamp) }
.invitation .row { justify-content: center }
.invitation button { min-height: 2.75rem; padding-inline: 1.25rem; font-size: 1rem }
@media (max-width: 699px) {
  .invitation .choices { display: grid; grid-template-columns: repeat(2, minmax(0, 1fr)) }
  .invitation .choices button { padding-inline: 0.25rem; font-size: 0.9rem; white-space: normal }
}

/* Words that are pushed up over the bright ice bring some dark with them. */
.invitation { border-radius: 1rem; background: var(--shade, none); box-shadow: 0 0 1.25rem 1rem var(--shade, transparent) }
.invitation:has(.bad-link, .copy-outcome p) { --shade: rgb(9 13 28 / 0.75) }
@media (max-width: 699px) and (max-height: 700px) { .invitation:has(.choices) { --shade: rgb(9 13 28 / 0.75) } }

.help ol { display: grid; gap: 0.5rem; margin: 0 0 1rem; padding-inline-start: 1.25rem }
.help b { color: var(--lamp) }
@media (pointer: coarse) { .help .shortcuts { display: none } }

@media (prefers-reduced-motion: reduce) { .panel, .miss span { animation: none } }
