# Reviews

## 2027-01-09, of 6da37e7

Two small bugs were found. Nothing broke the three rules in SPEC.md.

### What was tried

The built site was driven in Chromium, with real keys, clicks and touches.

- A whole game of glacier 58 from its link, with all twenty dated exactly. In glacier 1, three misses, the working, a tin, and rewinds begun in the middle of other rewinds.
- 26 odd addresses, such as bad escapes, repeats, wide digits and 2,000 other parameters. Back after a link, and keys while the question or the notebook is open.
- "Copy link" with the clipboard allowed, with it really refused, and over plain HTTP. Each did the right thing.
- Storage that's full, freed again, or blocked, and saves that are cut short, damaged twice or edited.
- A held Enter, a drag that the notebook interrupts, and double taps on "Examine" in eight sizes of window from 320 by 480 up.

### Bugs

**1. A question that was left open erases a game that another tab has begun since.**

- Input: with a find in glacier 42, open `/?glacier=58` in tab A, and leave "Leave this glacier?" unanswered. In tab B, open `/?glacier=43` and press "Leave". Then open `/?glacier=42` there, light the lamp, and press F to find the mug. Press "Leave" in tab A.
- Right answer: tab B's game is kept. README.md says, "If another tab has moved on by the time that you answer, its game is kept, whatever you say."
- What it did: the save became an empty glacier 58, and tab B went there too, without its mug. This is rare, and the old question does name glacier 42.

**2. A tap in the sky, out of reach, moves the chalk.**

- Input: in glacier 1, at 900 by 600, stand at the entrance (the save `{"station":0}`). Press R, Down three times, and - four times. The chalk is "13 layers above the ash of 2010". Click at pixel 250, 20, which is about 10 m above the explorer and well outside the dashed ring.
- Right answer: the chalk stays. README.md says, "A step or a tap that's out of reach does nothing."
- What it did: the chalk jumped to the surface, "16 layers above the ash of 2010". Nothing is lost.

### For the owner to decide

Each of these is a gap that README.md names, or a case of one, and each was seen.

- **Two tabs that save at once lose a guess, and don't say so.** When a script sent two guesses together, one was lost in 11 of 12 tries. When one tab guessed while the other walked, none was lost in 15, so a person will seldom meet it.
- **A tab from before there were tins drops the tins and the cuts** with its next step, and doesn't say so.
- **A shortcut can take a walking key.** README.md names Dvorak's D. On Colemak, the key in the place of S types R, so it opens "Read the wall" and doesn't walk down.
- **With storage full or blocked, a link doesn't outlast a reload.** It has left the address by then, so a first visit to glacier 58 reloads as glacier 1. The page does say that it couldn't save. At 390 by 800, that notice covers most of "Light the lamp" until it's dismissed.

### What's called proved

All 140 claims were still proved in a scratch copy with these slips, so README.md now calls these jobs only tested.

- `journal.apply` ignored every find, guess and cut, and sent every link to the next glacier.
- `Chalk.place` put the chalk at half of its layer's burial.
