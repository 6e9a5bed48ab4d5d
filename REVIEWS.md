# Reviews

## 2027-01-09, of 6da37e7

Two small bugs were found. Nothing broke the three rules in SPEC.md.

### What was tried

The built site was driven in Chromium, with real keys, clicks and touches.

- A whole game of glacier 58 from its link, with all twenty dated exactly. In glacier 1, three misses, the working, a tin, and rewinds begun in the middle of other rewinds.
- 26 odd addresses, such as bad escapes, repeats, wide digits and 2,000 other parameters. Back after a link, and keys while the question or the notebook is open.
- "Copy link" with the clipboard allowed, with it really refused, and over plain HTTP. Each did the right thing.
- Storage that's full, freed again, or blocked, and saves that are cut short, damaged twice or edited.
- A held Enter, a drag that the notebook interrupts, and double taps on "Examine" in eight sizes of window from 320 by 480 up.

### Bugs

**1. A question that was left open erases a game that another tab has begun since.**

- Input: with a find in glacier 42, open `/?glacier=58` in tab A, and leave "Leave this glacier?" unanswered. In tab B, open `/?glacier=43` and press "Leave". Then open `/?glacier=42` there, light the lamp, and press F to find the mug. Press "Leave" in tab A.
- Right answer: tab B's game is kept. README.md says, "If another tab has moved on by the time that you answer, its game is kept, whatever you say."
- What it did: the save became an empty glacier 58, and tab B went there too, without its mug. This is rare, and the old question does name glacier 42.

**2. A tap in the sky, out of reach, moves the chalk.**

- Input: in glacier 1, at 900 by 600, stand at the entrance (the save `{"station":0}`). Press R, Down three times, and - four times. The chalk is "13 layers above the ash of 2010". Click at pixel 250, 20, which is about 10 m above the explorer and well outside the dashed ring.
- Right answer: the chalk stays. README.md says, "A step or a tap that's out of reach does nothing."
- What it did: the chalk jumped to the surface, "16 layers above the ash of 2010". Nothing is lost.

### For the owner to decide

Each of these is a gap that README.md names, or a case of one, and each was seen.

- **Two tabs that save at once lose a guess, and don't say so.** When a script sent two guesses together, one was lost in 11 of 12 tries. When one tab guessed while the other walked, none was lost in 15, so a person will seldom meet it.
- **A tab from before there were tins drops the tins and the cuts** with its next step, and doesn't say so.
- **A shortcut can take a walking key.** README.md names Dvorak's D. On Colemak, the key in the place of S types R, so it opens "Read the wall" and doesn't walk down.
- **With storage full or blocked, a link doesn't outlast a reload.** It has left the address by then, so a first visit to glacier 58 reloads as glacier 1. The page does say that it couldn't save. At 390 by 800, that notice covers most of "Light the lamp" until it's dismissed.

### What's called proved

All 140 claims were still proved in a scratch copy with these slips, so README.md now calls these jobs only tested.

- `journal.apply` ignored every find, guess and cut, and sent every link to the next glacier.
- `Chalk.place` put the chalk at half of its layer's burial.

## 2027-01-09, second review, of 2b966c5

Three new bugs were found, and the first can cost a player a guess. Nothing broke the three rules in SPEC.md. The code hasn't changed since the review above, so its two bugs are still open.

### What was tried

The built site was driven in Chromium. Touch screens were emulated, and no real phone was tried.

- Whole games of all 100 glaciers, with the clock stepped and the painting left out. Each year was counted with the buttons, and each cut was worked out from the diary and the ledger. Every game ended with 20 dated exactly, and 5 tins in 5 cuts.
- About 15,000 random keys, taps, pinches and resizes, from 200 by 120 to 2560 by 1080, with the same clock and no painting. Nothing panicked, and no saved find or guess changed.
- Taps on finds and on the map, on phones and tablets, upright and sideways. Each panel at 320 by 480, 390 by 664 and 667 by 331. In 12 sizes of window, "Leave" never opens under a second tap on "Try another glacier".
- Nine odd years, the rewind's slider, sorting the ledger, keys held across a change of view, Caps Lock, reduced motion and forced colors.
- Going Back to a half-typed guess that another tab has since made, a reset of the browser's graphics, and serving the site from a folder.

### Bugs

**1. One tap on a find can rewind it undated, which uses up its only guess.**

- Input: on a touch screen of 744 by 1133, make a first visit to `/?glacier=72`. Light the lamp, tap "Follow the water", and wait until the explorer stops at the mug. Pinch to zoom in by a quarter, and tap the mug once, at pixel 608, 696.
- Right answer: the panel for dating opens and waits, as it does for a mouse's click. README.md says that you "give its year, or leave that blank", and only the first guess counts.
- What it did: the same tap also pressed "Just rewind", which had appeared under the finger. The page said "Lost in 1988. You didn't date it.", and saved that. That game can no longer reach 20 dated exactly.
- It was also seen at 768 by 1024, 820 by 1180 and 844 by 390, after other pinches. It needs no pinch at 712 by 1138, with the save `{"glacier":62,"station":615,"entries":[{"relic":"record"}]}` and a tap on the record at 540, 699.
- Other buttons get pressed in the same way, with no pinch. At 375 by 667, a tap on glacier 72's mug, at 320, 406, presses "Step back", so the find doesn't open. At 844 by 390 in glacier 1, a tap on the map's ice at 98, 100 presses "Read the wall", which stops the walk.

**2. After the browser's graphics are reset, the ice and the tunnels are gone.**

- Input: start Chromium with a GPU canvas (`--use-angle=swiftshader --enable-unsafe-swiftshader --ignore-gpu-blocklist --enable-gpu-rasterization --use-gl=angle`). At 600 by 400, carry on from the save `{"station":38,"entries":[{"relic":"mug"}]}`, and let the view settle. Send the DevTools command `Browser.crashGpuProcess`, which stands in for a driver's reset, or a phone taking back its graphics memory.
- Right answer: the picture comes back, since the browser restores the canvas and the page goes on drawing.
- What it did: 15 seconds later, the explorer and the mug were on plain black, with a solid white beam, and no layers or tunnel. Zooming brought the ice back. Nothing is lost.

**3. If a finger is on the ice when another tab changes the glacier, taps and drags stop working until a reload.**

- Input: on a touch screen of 800 by 600, light the lamp in glacier 1, and rest a finger on the ice. Open `/?glacier=5` in a second window. Lift the finger, light the lamp, and tap at 600, 450.
- Right answer: the explorer walks from 103 m along to 111 m, as happens if no finger was down.
- What it did: three taps and a drag left the explorer at 103 m, and a tap on the map did nothing. A reload mended it. This is rare, since it takes two windows at once.

### For the owner to decide

- **The site is a blank page if it's served from a folder**, such as `/game/`. README.md doesn't say that it has to be at the top of its site, and a comment in address.stet says that it "may be served from a folder".
- **One date gives away a party's other three,** as README.md's Limits says. The gaps between a party's years were the same in all 100 glaciers. So a friend who has played before needs only five counts for 20 dated exactly, which matters now that links are for comparing scores.
- **With a Russian layout, E doesn't examine.** README.md names only Dvorak. The button works.
