# Reviews

## 2027-01-09, at 64125e3

I used the built page in Chromium, by mouse, keys and simulated touch. Apart from the bugs below,
all of this went as SPEC.md and README.md say:
- 1,100 random steps of scales, strokes, selections, offers, Undo and Redo, some during play,
  against a model written from README.md. Also the notes of 512 random columns.
- The downloaded sound: each row's level in each column in still water, the same samples with and
  without a scale, and a tone's pitch against its painted stripe under two ripples.
- Keys pressed in menus and dialogs, cut links, two tabs, keeping and reopening 3,072 tiles with 12
  drips, and eleven sizes of window.

I didn't try a crash, full storage, the live sound, a real phone or another browser.

### Bugs, worst first

**1. A link or a change in a second tab loses, for good, what a selection has past a wall.**
- Input: open `#1.8.z256e64z2752.` and lay Fuller's 448 tiles. Select all, and step up an octave, so
  that 128 of the 512 are past the wall. In a second tab open `#2.8..z1024j8z2040`, and Replace.
- Right: the 128 can be got back. README.md says that a change "in any tab" lets a selection go, and
  that Undo then brings back what was left out. Opening a piece must never lose mine unless I'm
  told, and the question says "Yours will be kept under Open".
- Seen: Undo is off in the first tab. The kept piece has 384 tiles, and so has the second tab's one
  step of Undo. Nothing says that any were lost. Laying one tile in the second tab loses them too.
- With the 64 tiles of that link alone, Select all and an octave down, the second tab's link opens
  with no question, nothing is kept, and all 64 are gone.

**2. Holding Enter to choose a scale lays a tile, or lets go of the selection.**
- Input: open `#2.8..z512e3z2557`. Press V, T, C and P, and then hold Enter until it repeats once.
- Right: the scale is Pentatonic, and nothing else changes. Choosing a scale never changes my piece
  or lets go of a selection.
- Seen: there's also a new tile on E5 in column 33, which Undo lifts. With a selection held that
  doesn't include the pool's middle, it's replaced by one of "Column 33, F5".

**3. After a drag with Hold, the cursor shows a row where the next tile won't go.** This is slight.
- Input: in C Major, drag with Hold from F♯4 in column 9 to C5 in column 16, and release. Click
  again without moving the mouse.
- Right: the cursor and its caption show the row where the tile will go.
- Seen: the caption says "Column 16 · F4 · 349 Hz", and the click lays C5.

### For the owner to decide

These look deliberate, or are known gaps. I saw each happen.
- Should Undo outlast another tab's change? Even a change of speed there empties it, with no word.
  README.md doesn't say so.
- Is 200 steps of Undo enough? Each arrow press on a selection is one. I covered three tiles, stepped
  210 times more and let go, and Undo couldn't reach them. README.md doesn't give the limit.
- Should a double tap in the Key menu be harmless? At 390 by 844 the menu lies over the pool, and a
  double tap on E♭ chose it and laid a tile on F5 in column 12.
- Should the keyboard's cursor outlast a menu? With it on D5 in column 31, I chose a key. No cursor
  showed, and Enter laid a tile on E5 in column 33.
- Should a phone name the cursor's row? The caption's row and hertz are hidden at 390 by 844.
- Is it all right that, when two tabs each lay a tile in the same moment, only one stays?
- Is it all right that an older link, cut after its last full stop as in `#1.8.z1024e64z1984.`,
  opens without its drips, and with no word?

## 2027-01-09, at ee03456

I used the built page in Chromium, where the review above hadn't looked. Apart from the bugs below,
all of this went as SPEC.md and README.md say:
- The live sound, recorded on the audio thread. No column was skipped or repeated at the slowest or
  fastest speed, nor at the fastest in a hidden tab, during a long stroke or on a slowed processor.
  It followed a move, Undo, another tab's stroke, a suspended sound card and the Back button.
- Crashes just after a stroke, three in a row, and after 300 pieces had been kept. Full and blocked
  storage, a frozen tab, and links opened in two tabs at once.
- Malformed links, shortcuts on other keyboard layouts, and a double tap on a kept piece's Delete.
- The table of how far a drip bends a tone, for every spot and weight. That was on my own copy of
  the ripples' formulas, and not on the page.

I didn't try a real phone or another browser. I froze tabs, cleared data and cancelled touches
through DevTools.

### Bugs, worst first

**1. After the browser's data is cleared, a tab that was asleep loses its piece to a link.**
- Input: open `#2.8..z256e64z2752`, and draw 41 more tiles. Let that tab be frozen, as a browser
  does to one in the background. Clear the site's data, open `#2.8..z1024j8z2040` in a second tab,
  and return to the first.
- Right: my 105 tiles are under Open. README.md says that when tabs hold different pieces "since the
  browser's data was cleared", opening a piece keeps both. It does if the first tab stays awake.
- Seen: the first tab has the link's 8 tiles, Undo is off, and nothing is kept. Neither tab asks or
  says anything. It's the same if the first tab was left for another page, and I return by Back.

**2. A tab whose save was once refused later wipes out what another tab has saved.**
- Input: open `#2.8..z256e64z2752`, and the page in a second tab. Fill localStorage, and draw a
  stroke in the first tab, which says that it couldn't be saved. Free the room. In the second tab
  draw E♭4 across the pool, which is saved. A second or two later, lay one tile in the first.
- Right: the second tab's 64 tiles stay, or are kept, or I'm told. README.md allows for a change
  being lost between tabs only when both come "within a few milliseconds".
- Seen: they're gone from both tabs, with no word. They aren't under Open, Undo is off in the second
  tab, and Undo in the first doesn't bring them back.

**3. A click just as the page opens after a crash loses the work that was about to come back.**
- Input: in a new browser, open `#2.8..z256e64z2752`, draw 41 more tiles, and kill the browser three
  seconds later. Open the page, and click the pool while it's still showing the koi.
- Right: my 105 tiles come back, or are kept. README.md says that my piece is kept "even through a
  crash", and it is if I don't click.
- Seen: the piece is the koi and one tile. Mine isn't under Open or Undo, and nothing says so.
- The moment is short: about a tenth of a second here, where a script hit it four times in four.
  With the busy disk of test/recovery.mjs, a click 0.4 seconds after the koi appeared did it too.

**4. A slider's change isn't saved if the touch is interrupted.** This is slight.
- Input: at 390 by 844, open `#2.8..z256e64z2752`. Drag Speed to 16 by finger, and have the touch
  cancelled, as a call or a system gesture would. Play for three seconds, pause, and reload.
- Right: the speed is 16, as the slider and a copied link both had it. An interrupted stroke is kept.
- Seen: it's 8. The slider for when a drip falls is left unsaved too, until the next change.

### For the owner to decide

I saw each of these happen.
- Should the pool fit a phone that's on its side? At 844 by 390 it's 598 pixels tall, with the tools
  below it. A swipe up it, to scroll, laid 16 tiles. Beside it, only thin margins scroll.
- Should a double click on a question's button be harmless? At 1280 by 650, one on Cancel or Replace
  also laid a tile in the pool beneath, so declining changed my piece.
- Should Play sound the whole of its first column? From the start it sounds half: 0.17 seconds at the
  slowest speed, where the others last 0.33.
- Should choosing a drip turn Still water off? It does, and README.md doesn't say so.
- Should the page work in high contrast? With forced colors, every swatch but the two chosen ones is
  blank, and the bars of the lit harmonics vanish.
