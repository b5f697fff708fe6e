# Mosaic Under Moving Water

Tile the floor of a pool, and hear it. Each row is a pure tone, and a brighter tile is louder. A
line scans the picture as it's seen through the surface, so the ripples from your drips bend the
picture and its sound together.

    stet run --watch    # serves it at http://127.0.0.1:8080

It's written in Stet, whose pages are experimental. It has been tried only in Chromium. Its sound
needs https or localhost. It works only at the top of its site, and needn't work anywhere else.

## Using it

- **Play**, and draw with **Tile**, or with **Hold** for a flat tone. A glaze is only a color.
- Choose a **Scale** and its **Key**, and every tile that you lay is in tune.
- With **Drip**, click where a drop should land. Drag its marker along the strip over the pool to
  change when it falls. **Still water** lets you compare.
- The strip under the pool names each column's note. Pick one, and the page outlines tiles that
  would make it fuller or sing a vowel, for you to lay or leave.
- With **Select**, drag out a rectangle, and then move, transpose, repeat or copy what's in it.
- Your piece is kept in the browser, even through a crash. **Open** has examples, and the pieces of
  yours that you've replaced. **Share** gives a link or a WAV file, and **?** lists the keys.

## The scale

- In semitones above the key, Major is 0, 2, 4, 5, 7, 9 and 11, Minor is 0, 2, 3, 5, 7, 8 and 10,
  and Pentatonic is 0, 2, 4, 7 and 9. **Any note** has every row, whatever the key.
- The page starts with Any note and C, and the choice is that tab's own until it's reloaded. It
  isn't part of the piece, its link or Undo, and changing it doesn't let go of a selection.
- The bare floor is dark on the rows outside the scale. The pool's left edge has a mark for each row
  that's in it, and a brighter one for the key.
- Tile and Hold lay each tile in the column where you draw, on the scale's nearest row in the pool,
  or the lower in a tie. The cursor and its caption show that row, and the up and down arrows go
  from one row of the scale to the next. Erase, Drip and Select reach every row.
- Suggested tiles are new tiles too, so one that's outside the scale isn't offered. It isn't moved
  to another row, where it would no longer be an overtone. So a vowel may come out thinner.
- Tiles that are already laid stay as they are. A selection's moves, Paste, Repeat, Undo, Redo and
  opening a piece carry old tiles, and take no notice of the scale.
- By keys, C opens the menu of scales and K the menu of keys. A choice by pointer takes the focus to
  the pool, so that the arrows work there next.

## The selection

- It holds a rectangle's tiles and, while **With drips** is on, the drips that land in it. Changing
  that switch selects afresh the part of the rectangle that's in the pool.
- Drag it from inside, or step it by a column, a row or an octave. Its tiles cover those beneath
  until it moves on, and its bare spots cover nothing. A drip's fall shifts with it, round the loop.
- What's past a wall is left out of the piece until the selection comes back. Meanwhile the other
  drips close up their numbers, as when one is removed. The page gives the columns and rows that are
  in the pool, and counts all that's held.
- Some of the rectangle always stays in the pool. A drag stops there, and a step or Repeat that
  would take it all out does nothing.
- **Let go**, Escape, a new selection, another tool, Undo, Redo and opening a piece let it go, and
  so does any other change to tiles or drips, in any tab. A change of speed doesn't. After that,
  only Undo brings back what was covered or left out. So an Escape that closes a menu, the help or
  a tooltip does nothing else.
- Another tab's change empties Undo. So if the selection was covering a tile, or had a tile or a
  drip past a wall, the piece from before you moved, pasted or repeated it is kept under Open, and
  your tab says so. If a copy is past a wall and that piece lacks its original, as after a Cut, the
  piece that it was taken from is kept too.
- **Delete** removes what's held and uncovers what was beneath, and **Cut** copies it first.
  **Copy** takes all that's held, even past a wall, and the copy lasts until that tab is reloaded.
- **Paste** lays the copy on the rows where it was copied, from the line's column. **Repeat** lays
  one directly right of the rectangle, and leaves what you'd copied alone. Either becomes the
  selection. Selecting and moving never move the line.
- A new copy's drips are numbered after the others. It comes without any, and the page says so, if
  With drips is off or they'd make more than 12. Those past a wall count, since they may come back.
- Each drag, step, Delete, Cut, Paste or Repeat that changes the piece is one step of Undo.
- By keys, V takes the Select tool to the pool, where Shift and the arrows draw a rectangle. The
  arrows alone then step it, unless a slider has the focus. On a narrow screen the selection's
  buttons take the place of the swatches while Select is the tool.

## The pieces under Open

- The page asks before it replaces your piece, and then keeps that under Open until you delete it.
  The list outlasts a reload, closing the browser and a crash, and is the same in every tab.
- If the browser won't store your piece, the page says so, and replaces it only if you then agree.
- An untouched example isn't listed, and no piece is listed twice. Two pieces are the same if they
  have the same tiles, glazes included, the same speed, and the same drips under the same numbers.
- The most recently replaced comes first, after the examples, even if the clock has been set back.
  Each shows its count of tiles, and the date and time when it was last replaced.
- Opening a listed piece leaves it on the list, and changes to the open piece don't touch it.
- The page asks before it deletes one, and that never changes the open piece.
- The page drops none to make room. But they're only in this browser, and go if its data is cleared.
- A link stays in the address bar until you've answered its question, so a reload asks again. If it
  can't be read, the page says so until you dismiss that.
- Tabs share the open piece. If they've come to hold different ones, since the browser's data was
  cleared or it refused a save, the next to save stays open. The other goes under Open, and a tab
  says so until you dismiss that. A tab that was frozen, or left for another page, keeps its piece
  when you return to it. But the browser has no lock on the open piece, so if two tabs change it
  within a few milliseconds, only one change stays.
- After a crash, your work comes back a moment after the page opens, and any change that you made in
  that moment is dropped. If nothing comes back, the change is saved then. The page says so if that
  takes over three seconds.

## Closing a menu or a question

- For half a second after a click or a tap closes a menu, a question or the help, another in the
  same place is ignored, and starts that half second again. The same place is within 8 pixels, or
  32 for a finger. A press anywhere else works at once.
- A key that closes one does nothing more until it's released and pressed again.

## Limits

- Undo has 200 steps, and another tab's change empties it.
- Reloading or closing a tab loses what its selection hides.
- Choosing a drip turns Still water off.
- A slider's interrupted touch isn't saved until the next change.
- After a drag with Hold, the cursor shows the held row until the pointer moves.
- The page isn't made for a phone on its side, or for forced colors.

## The rules that it keeps

Each rule says which part of it is proved. REVIEWS.md has what reviews of earlier versions found.

**Opening another piece never loses yours, unless you're told that it can't be kept, and agree.**
- Proved: the check before an opening passes only if you agreed and your piece was kept, or you
  agreed to lose it, or it's an untouched example or the very piece that's being opened. It counts
  as kept only if the browser said that it was stored, or it was found there already.
- Only tested: that the piece which is then replaced is the one that was checked, that it's the
  latest after a crash or another tab's change, the tabs that hold different pieces, and the
  questions' words. The wait after a crash relies on the order in which Stet reads its storage,
  which isn't documented, so test/crash_then_open_another.mjs checks it.
- Not covered: what a selection in the same tab is hiding, which only Undo brings back.

**Unless you're told, you never lose your piece to a crash, a link or another tab, nor what your
selection hides to another tab.** Two tabs' changes within milliseconds are the exception.
- Proved: a tab saves only after its wait for a crash's work, and only if its last look for a piece
  that it hasn't seen found none. The check on such a piece passes only if it was kept, or you
  agreed to lose it, or it's an untouched example or the very piece that's being saved.
- Proved: each tile that a selection covers is still in the pool, or in a piece that it gives to be
  kept. For a rectangle that you've selected and moved, that can only be the piece that you selected
  it in.
- Only tested: that the wait and the look find what they should, that a tab notices a clearing that
  it slept through, that what's past a wall counts as hidden, that those pieces are then kept, that
  nothing more is, and what the page says. If Back loads the page afresh, keeping its piece needs a
  browser with the Navigation API.

**A press that's meant for a menu or a question never lays or lifts a tile, adds a drip or changes
your selection.**
- Only tested: each menu, a question and the help, by mouse, finger and keys, against what a single
  press does.

**A kept piece comes back with exactly the tiles, drips and speed that it had.**
- Proved: a new entry under Open is made from that piece, has its count of tiles, and sorts ahead of
  all that are listed. Sorting leaves none out. Nothing writes to the list's storage but keeping a
  piece, checking that there's room for one, and deleting one.
- Only tested: that the piece reads back as it was, that the list outlasts a crash and is the same
  in every tab, that no piece is listed twice, and that Delete asks first and takes the right one.

**A link that you open is never dropped without a word.**
- Only tested: after a crash, in a hidden tab, and when a reload, another tab or another link
  interrupts its question.

**While a scale is chosen, no new tile lands outside it.**
- Proved for the whole page: drawing and laying suggested tiles never lay or alter a tile on a row
  outside the scale. Tiles that you move, paste or repeat aren't new, and may land on any row.
- Proved: drawing on a spot lays a tile in that column, on the scale's nearest row in the pool, or
  the lower in a tie. That's never more than two rows away, and nothing else changes. Erasing a spot
  lifts only the tile that's on it. Any note has every row.
- Only tested: that the menus set the scale that you picked, which rows each scale has, that a click
  or a drag draws on the spots that it crosses, the cursor, its caption and its arrows, that Drip
  and Select reach every row, and how the rows are shown.

**Choosing a scale or a key never changes your piece or its sound.**
- Proved: the choice itself leaves the piece, the selection and the steps of Undo as they were, and
  only the two menus make it.
- Only tested: that the link and the downloaded sound are the same, that a single press of a key in
  a menu does nothing else, and how long the choice lasts.

**With still water, each column sounds exactly its lit rows.**
- Proved: the player sets a sine wave going for each lit row under the line, at the row's own pitch,
  and turns the others off. Once they've faded, a bare column is silence.
- Proved, with or without ripples: each wave's amplitude is in proportion to its tile's loudness, so
  of two tiles that sound together the brighter is louder. Together they never pass full scale, and
  a crowded column is turned down to no less than 95% of full scale.
- Only tested: that the player is given the open piece, that the Still water switch stills the
  water, a row's frequency in hertz, adding the waves up into samples, and getting those to the
  speakers or a file. Tones fade in and out over 8 ms, so that they don't click.

**While you hold a selection, the piece depends on where it is, and never on how it got there.**
- Proved: moving it to a place gives the same tiles and drips by any route, and keeps the speed.
  Back where it began, every tile and drip is as it was. Selecting and letting go don't change the
  piece.
- Proved: some of the rectangle is always in the pool, and a move that leaves some there is made in
  full. A copy comes with all of its drips, after the others, if they're wanted and have room, and
  otherwise with none. Deleting a copy that has just been laid gives back the piece.
- Only tested: how far each drag, step, Paste and Repeat goes, which controls let go, the steps of
  Undo, what's saved, and the outline and the counts.

**A move changes no tile but where the held ones began and now lie, and no drip that isn't held.**
- Proved for a rectangle that you've selected. Each held tile that's in the pool lies at its new
  spot as it was. Each held drip that's in the pool keeps its weight and its place in the order, and
  its fall shifts with it. A drip that isn't held may still get a lower number, while an earlier one
  is past a wall.
- Only tested: the same for a copy that's been pasted or repeated, against a slow model.

**Ripples never alter the stored tiles, or decide what's selected or where it goes.**
- Proved for the whole page, including handlers that are added later: only the tile tools, laying an
  offer, moving, laying or deleting a selection, Undo, Redo and opening a piece change the tiles.
  Opening covers an example, a link, and the saved piece, as when another tab has changed it. The
  Drip tool never lays or lifts a tile, and nor does timing a drip, changing the speed or making the
  sound. Only one function writes the saved piece.
- Only tested: that the same drags select and move the same tiles under ripples as in still water.
- Only tested: which button or key does which of those things, that Undo and Redo bring back the
  right version, that a saved piece or a link reads back as it was, and that a copied link is
  refused wherever it's cut. An older link, which begins "#1.", can lose whole drips unnoticed.

**The picture and the sound share the same distortion.**
- Proved: given the same water, the picture and the sound see the floor bent alike, and a pixel
  shows no tile but the one that's seen there. Each tone has the height and the brightness of a tile
  that's seen along the line, and a row is silent only if it's seen to be bare. However ripples pile
  up, the rows stay in the pool, and two tones never meet or cross.
- Proved: the page's message to the player gives the picture's own strength of ripples and place of
  the line. During play that place allows for the speakers' delay. If it's a column or more from
  where the player is, the player goes there.
- Only tested: the shape of the ripples, a tile's shape and color, that bare floor is darker than
  any tile, that the page paints with the water of that moment, that play is heard from the column
  where the line starts, and that the speakers and a recording keep time with the line. The tests
  compare painted pixels with pitches beside drips, under sideways bends and where ripples pile up.

**Suggested tiles lie on the rows nearest whole multiples of the detected note.**
- Proved: each one does, with "nearest" measured in pitch, and none covers a tile. Fuller offers
  each of the first eight harmonics that's bare, in the pool and in the scale, unless it would
  change the note.
- Proved: for the same columns, style and scale, laying an offer changes just the spots that are
  marked for an outline, each to the tile that was offered, and adds as many tiles as were counted.
- Checked on every call: an offer never changes its column's note.
- Only tested: that it's also the nearest row in hertz, which tiles a vowel asks for, an offered
  tile's brightness and glaze, and that the button and the outlines use the same columns, style and
  scale.

**A column's note is the one that "What the brief left open" describes.**
- Proved: a column has a note just when that rule says so, and the one that's named has the best
  score, or is the highest in a tie. A tile under nothing but its own overtones is always the note.
  The runs of notes cover every column, and each is as long as it can be.
- Only tested: the five loudnesses, the notes' names, and that the score picks the note that a
  listener would in a few examples.

It's also proved that a drip that's right on a spot is found before a neighbor, and the chosen one
first if several are. And the player's making of samples, finding a column's note and offer, and
reading a link never panic.

The proofs share these limits:
- Most are about calls that return, and don't rule out a panic.
- Those about the page rely on Stet's experimental model of one. What it shows is only tested.
- The two "for the whole page" trust state/studio.stet, which holds the open piece. They wouldn't
  notice code there that put back an earlier copy of the whole draft, or that changed it through a
  new function of rules/draft.stet that isn't a method.

The tests measure frequencies and levels, but no person has judged the sound by ear.

## How far a drip bends a tone

Take one tone that's held across the pool, and one drip that falls four columns before the line
reaches it, as a click times it. The swing is from the tone's lowest pitch in a lap to its highest,
in cents, which are hundredths of a row.

| The least swing of | Light | Medium | Heavy |
|-|-|-|-|
| the tone that the drip lands on | 40 | 60 | 90 |
| a tone up to eight rows above or below it | 20 | 30 | 45 |

Each of those tones goes both sharp and flat, and a heavier drip swings the tone that it lands on
further. Where the tone or the drip is within four tiles of a wall, the warble may be gentler, but
it never vanishes: it still goes both ways, and swings at least 10 cents. All of this is only
tested, on drips at random spots and by the walls, and on recordings.

## What the brief left open

- The pool has 64 columns and 48 rows, a semitone apart from F3 to E7, and up to 12 drips.
- The piece is a loop, so a late drip's ripple carries over into the start. Speed moves the water
  as well as the line.
- After Play, or a move during play, the line waits for as long as the speakers take to sound.
- A column has a note when at least two tiles, with at least half of its loudness, lie on the
  note's first 16 harmonics. The note's own row has to be lit, or else its second and third
  harmonics. So harmonics 3, 4 and 5 alone name no note. A lone tile is its own note. Notes are read
  from the stored tiles, not through water.
- If several notes would do, the one with the best score is named, and in a tie the highest. A
  note's score is the loudness of the tiles on those 16 harmonics, or three quarters of that if its
  own row isn't lit.
- The five brightnesses have a loudness of 3, 10, 25, 50 and 100, which is their amplitude in
  hundredths of the brightest's.
- A column with more than four of the brightest tiles' worth of sound is turned down as a whole, and
  by itself, so one tall stroke doesn't quieten the piece. Brightness is therefore loudness only
  within a column.
- An offer only fills bare rows, whatever the vowel. So once A3 has been made fuller, Ah, Oh and Oo
  have nothing to add.
- A tile goes on the spot that would be under the pointer in still water, or the scale's nearest. So
  paused water settles when you reach in to lay or select tiles, and comes back when you play, move
  the line or pick a drip.

## The code

- site/src/rules has the rules, as plain functions with their claims. Start with sightline.stet,
  which is the one place where the water meets the floor. picture.stet runs as Wasm, and
  player.stet on the audio thread. Every change to the piece goes through draft.stet, and the claims
  at the top of site/src/app.stet say who may change its tiles. selection.stet works out a piece
  from what's held and where, and scale.stet has the rows that new tiles keep to.
- site/src/state has what the page knows, and site/src/views what it shows. library.stet opens a
  piece, and shelf.stet stores those that were replaced. stray_presses.stet stops the rest of a
  press that has closed a menu or a dialog.
- site/src/rules/proofs has lemmas, and proofs/found has proofs that took Stet a long search.
- The page tests are in site/src. The scripts in test/ use a real Chromium, to listen to the built
  page, to crash or freeze it, and to fill or clear its storage.

To check it, run `stet prove --thorough` and then `stet test --thorough --scripts`.

It uses Stet's look, icons, dialogs, menus, toasts, tooltips, shortcuts and undo. It leaves out
extra/zoomable and extra/gestures, since they pan on a drag, and here a drag lays or moves tiles. A
phone gets a switch for larger tiles instead. It leaves out extra/data_table, since the drips are
shown on a timeline, the kept pieces are items of a menu, and nothing is a table. The key and the
scale are menus, and not selects or comboboxes, which would take the letters that are shortcuts.
