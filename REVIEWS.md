# Reviews

## 2027-01-09, at 64125e3

I used the built page in Chromium, by mouse, keys and simulated touch. Apart from the bugs below,
all of this went as SPEC.md and README.md say:
- 1,100 random steps of scales, strokes, selections, offers, Undo and Redo, some during play,
  against a model written from README.md. Also the notes of 512 random columns.
- The downloaded sound: each row's level in each column in still water, the same samples with and
  without a scale, and a tone's pitch against its painted stripe under two ripples.
- Keys pressed in menus and dialogs, cut links, two tabs, keeping and reopening 3,072 tiles with 12
  drips, and eleven sizes of window.

I didn't try a crash, full storage, the live sound, a real phone or another browser.

### Bugs, worst first

**1. A link or a change in a second tab loses, for good, what a selection has past a wall.**
- Input: open `#1.8.z256e64z2752.` and lay Fuller's 448 tiles. Select all, and step up an octave, so
  that 128 of the 512 are past the wall. In a second tab open `#2.8..z1024j8z2040`, and Replace.
- Right: the 128 can be got back. README.md says that a change "in any tab" lets a selection go, and
  that Undo then brings back what was left out. Opening a piece must never lose mine unless I'm
  told, and the question says "Yours will be kept under Open".
- Seen: Undo is off in the first tab. The kept piece has 384 tiles, and so has the second tab's one
  step of Undo. Nothing says that any were lost. Laying one tile in the second tab loses them too.
- With the 64 tiles of that link alone, Select all and an octave down, the second tab's link opens
  with no question, nothing is kept, and all 64 are gone.

**2. Holding Enter to choose a scale lays a tile, or lets go of the selection.**
- Input: open `#2.8..z512e3z2557`. Press V, T, C and P, and then hold Enter until it repeats once.
- Right: the scale is Pentatonic, and nothing else changes. Choosing a scale never changes my piece
  or lets go of a selection.
- Seen: there's also a new tile on E5 in column 33, which Undo lifts. With a selection held that
  doesn't include the pool's middle, it's replaced by one of "Column 33, F5".

**3. After a drag with Hold, the cursor shows a row where the next tile won't go.** This is slight.
- Input: in C Major, drag with Hold from F♯4 in column 9 to C5 in column 16, and release. Click
  again without moving the mouse.
- Right: the cursor and its caption show the row where the tile will go.
- Seen: the caption says "Column 16 · F4 · 349 Hz", and the click lays C5.

### For the owner to decide

These look deliberate, or are known gaps. I saw each happen.
- Should Undo outlast another tab's change? Even a change of speed there empties it, with no word.
  README.md doesn't say so.
- Is 200 steps of Undo enough? Each arrow press on a selection is one. I covered three tiles, stepped
  210 times more and let go, and Undo couldn't reach them. README.md doesn't give the limit.
- Should a double tap in the Key menu be harmless? At 390 by 844 the menu lies over the pool, and a
  double tap on E♭ chose it and laid a tile on F5 in column 12.
- Should the keyboard's cursor outlast a menu? With it on D5 in column 31, I chose a key. No cursor
  showed, and Enter laid a tile on E5 in column 33.
- Should a phone name the cursor's row? The caption's row and hertz are hidden at 390 by 844.
- Is it all right that, when two tabs each lay a tile in the same moment, only one stays?
- Is it all right that an older link, cut after its last full stop as in `#1.8.z1024e64z1984.`,
  opens without its drips, and with no word?
