# Mosaic Under Moving Water

This is a web page for making music by drawing. You tile the floor of a pool, and a scanning line
plays the picture as it's seen through the water. Drips send ripples that bend the picture and its
sound together, so flat tones warble. The page also names the note in each column, and offers tiles
that would make it fuller or sing a vowel.

The pool has 64 columns and 48 rows, and takes up to 12 drips. Each row is a pure tone, a semitone
above the last, from F3 up to E7. A brighter tile is louder, and its glaze is only a color.

## Make a first piece

With Stet installed, run this in the project's folder, and open http://127.0.0.1:8080.

    stet run --watch

1. **Start from nothing.** Press **Open**, and choose **Empty pool**.
2. **Hold a tone.** Press **Hold**. Point at the pool's left edge, on the fifth row up, where the
   caption says "Column 1 · A3 · 220 Hz". Drag from there to the right edge. The strip under the
   pool now names the note A3.
3. **Lay its overtones.** Seven rows are outlined above your tone. Press **Lay 448 suggested
   tiles**.
4. **Drip on it.** Press **Drip**, and click your A3 in column 25. The Drips panel says "Lands on A3
   in column 25, as the line reaches column 21."
5. **Listen.** Press **Back to the start**, and then **Play**. The note is steady until the drip
   falls, and then it warbles. Turn on **Still water** to compare.

Your piece is saved in the browser as you go. **Share** downloads it as a WAV file, or copies a link
that holds all of it. This one's link is:

    http://127.0.0.1:8080/#2.8.24-4-20-medium.z256e64z704d64z384c64z256c64z192c64z128b64z128b64z64b64z448

From there, **Tile** draws freely, a **Scale** and its **Key** keep new tiles in tune, and
**Select** moves, transposes, repeats or copies a rectangle. **Open** has more examples, and **?**
lists the keys.

The page has to be served at the top of its site, and its sound needs https or localhost. It has
been tried only in Chromium, and isn't made for a phone on its side, or for forced colors.

## What's proved, and what's only tested

These are the main rules that Stet's compiler proves for every input:

- With still water, the player sounds exactly the lit rows under the line.
- Ripples never alter your tiles, and the same water bends the picture and the sound alike.
- A column's note follows the rule below, and suggested tiles lie on the rows nearest its multiples.
- While a scale is chosen, no tile that you draw or accept lands outside it.
- Moving a selection to a place gives the same piece by any route.
- The checks before an opening or a save pass only if the piece at risk is safe, or you've agreed to
  lose it.

Much else is only tested. That includes all that the page shows, which button or key does what,
Undo, the shape of the ripples, getting the sound to the speakers, and that your work does come back
from a link, a crash or another tab. The tests measure frequencies and levels, but no person has
judged the sound by ear.

The proofs share three limits. Most are about calls that return, and don't rule out a panic. Those
about the page rely on Stet's experimental model of one. And the two that are "for the whole page"
trust state/studio.stet, which holds the open piece. They wouldn't notice code there that put back
an earlier copy of the whole draft, or that changed it through a new function of rules/draft.stet
that isn't a method.

The sections below give all of the page's rules. Each ends with just what's proved, and whatever it
doesn't name there is only tested.

## The sound

**With still water, each column sounds exactly its lit rows.**

- The five brightnesses have a loudness of 3, 10, 25, 50 and 100, which is their amplitude in
  hundredths of the brightest's. Tones fade in and out over 8 ms, so that they don't click.
- A column with more than four of the brightest tiles' worth of sound is turned down as a whole, so
  one tall stroke doesn't quieten the piece. Brightness is therefore loudness only within a column.
- The piece is a loop. After Play, or a move during play, the line waits for as long as the speakers
  take to sound.

*Proved:* The player sets a sine wave going for each lit row under the line, at the row's own pitch,
and turns the others off. Once they've faded, a bare column is silence. With or without ripples,
each wave's amplitude is in proportion to its tile's loudness. Together they never pass full scale,
and a crowded column is turned down to no less than 95% of it. Making samples never panics.

*Only tested:* The loudnesses, the frequencies and the Still water switch aren't proved. Nor is
giving the player the open piece, or turning its waves into samples for the speakers or a file.

## Drips and ripples

**Ripples never alter the stored tiles, or decide what's selected or where it goes. The picture and
the sound share the same distortion.**

- Drag a drip's marker along the strip over the pool to change when it falls. Choosing a drip turns
  Still water off.
- A late drip's ripple carries over into the start. Speed moves the water as well as the line.
- A tile goes on the spot that would be under the pointer in still water. So paused water settles
  when you reach in to lay or select tiles, and comes back when you play, move the line or pick a
  drip.

A click times a drip to fall four columns before the line reaches it. Over a lap, a held tone then
swings by at least this many cents, or hundredths of a row, from its lowest pitch to its highest:

| The tone | Light | Medium | Heavy |
|-|-|-|-|
| that the drip lands on | 40 | 60 | 90 |
| up to eight rows above or below it | 20 | 30 | 45 |

Each goes both sharp and flat, and a heavier drip swings the tone that it lands on further. Where
the tone or the drip is within four tiles of a wall, the warble may be gentler, but it still goes
both ways and swings at least 10 cents.

*Proved for the whole page,* including handlers that are added later: Only the tile tools, laying an
offer, moving, laying or deleting a selection, Undo, Redo and opening a piece change the tiles.
Opening covers an example, a link and the saved piece. The Drip tool never lays or lifts a tile, and
nor does timing a drip, changing the speed or making the sound.

*Proved:* Given the same water, the picture and the sound see the floor bent alike, and a pixel
shows no tile but the one that's seen there. Each tone has the height and the brightness of a tile
that's seen along the line, and a row is silent only if it's seen to be bare. However ripples pile
up, the rows stay in the pool, and two tones never meet or cross. The page tells the player the
picture's own strength of ripples and place of the line, allowing during play for the speakers'
delay, and a player that's a column or more from there goes there. A drip that's right on a spot is
found before a neighbor, and the chosen one first if several are.

*Only tested:* The ripples' shape, the swings above and the tiles' look aren't proved. Nor is it
that bare floor is darker than any tile, that the same drags do the same under ripples, that the
page paints the water of that moment, or that the sound starts with the line and keeps time with it.

## Notes and suggested tiles

**Suggested tiles lie on the rows nearest whole multiples of the detected note.**

- A column has a note when at least two tiles, with at least half of its loudness, lie on the note's
  first 16 harmonics. The note's own row has to be lit, or else its second and third harmonics. A
  lone tile is its own note. Notes are read from the stored tiles, and not through the water.
- If several notes would do, the one with the best score is named, and in a tie the highest. A
  note's score is the loudness of the tiles on those harmonics, or three quarters of that if its own
  row isn't lit.
- Pick a note in the strip under the pool, and the page outlines its offer, for you to lay or leave.
  An offer only fills bare rows. So once A3 has been made fuller, Ah, Oh and Oo have nothing to add.

*Proved:* The note that's named is just the one that those rules give, and a tile under nothing but
its own overtones is always the note. The runs of notes cover every column, and each is as long as
it can be. Each suggested tile is on the nearest row in pitch, and none covers a tile. Fuller offers
each of the first eight harmonics that's bare, in the pool and in the scale, unless it would change
the note. For the same columns, style and scale, laying an offer changes just the spots that are
marked for an outline, each to the tile that was offered, and adds as many as were counted. Finding
a note and its offer never panics.

*Checked on every call:* An offer never changes its column's note.

*Only tested:* The notes' names, the vowels' tiles, and an offered tile's brightness and glaze
aren't proved. Nor is it that the nearest row in pitch is the nearest in hertz, or that the button
and the outlines use the same columns, style and scale.

## The scale

**While a scale is chosen, no new tile lands outside it. Choosing one never changes your piece or
its sound.**

- In semitones above the key, Major is 0, 2, 4, 5, 7, 9 and 11, Minor is 0, 2, 3, 5, 7, 8 and 10,
  and Pentatonic is 0, 2, 4, 7 and 9. **Any note** has every row, whatever the key.
- The page starts with Any note and C. The choice is that tab's own until it's reloaded, isn't part
  of a link or of Undo, and doesn't let go of a selection.
- The bare floor is dark on the rows outside the scale. The pool's left edge has a mark for each row
  that's in it, and a brighter one for the key.
- Tile and Hold lay each tile in the column where you draw, on the scale's nearest row in the pool,
  or the lower in a tie. The cursor and its caption show that row, and the up and down arrows go
  from one row of the scale to the next. After a drag with Hold, the cursor shows the held row until
  the pointer moves.
- A suggested tile that's outside the scale isn't offered, since on another row it wouldn't be an
  overtone. So a vowel may come out thinner.
- Only new tiles keep to the scale. Erase, Drip and Select reach every row, and so do the tiles that
  a move, Paste, Repeat, Undo, Redo or an opening brings.
- C opens the menu of scales, and K the menu of keys. A choice by pointer takes the focus to the
  pool, so that the arrows work there next.

*Proved for the whole page:* Drawing and laying suggested tiles never lay or alter a tile on a row
outside the scale.

*Proved:* Drawing on a spot lays a tile on the row that's given above, which is never more than two
away, and changes nothing else. Erasing a spot lifts only its tile. Any note has every row. Only the
two menus make the choice, and it leaves the piece, the selection and Undo as they were.

*Only tested:* The menus, each scale's rows, the cursor, and which spots a drag crosses aren't
proved.

## The selection

**While you hold a selection, the piece depends on where it is, and never on how it got there. A
move changes no tile but where the held ones began and now lie, and no drip that isn't held.**

- A selection holds a rectangle's tiles and, while **With drips** is on, the drips that land in it.
  Changing that switch selects afresh the part of the rectangle that's in the pool.
- Drag it from inside, or step it by a column, a row or an octave. Its tiles cover those beneath
  until it moves on, and its bare spots cover nothing. A drip's fall shifts with it, round the loop.
  Selecting and moving never move the line.
- What's past a wall is left out of the piece until the selection comes back, and meanwhile the
  other drips close up their numbers. The page gives the columns and rows that are in the pool, and
  counts all that's held.
- Some of the rectangle always stays in the pool. A drag stops there, and a step or Repeat that
  would take it all out does nothing.
- **Let go**, Escape, a new selection, another tool, Undo, Redo and opening a piece let it go. So
  does any other change to tiles or drips, in any tab, but not a change of speed. After that, only
  Undo brings back what it covered or left out. So an Escape that closes a menu, the help or a
  tooltip does nothing else.
- **Delete** removes what's held and uncovers what was beneath, and **Cut** copies it first.
  **Copy** takes all that's held, even past a wall, and the copy lasts until that tab is reloaded.
- **Paste** lays the copy on the rows where it was copied, from the line's column. **Repeat** lays
  one directly right of the rectangle, and leaves what you'd copied alone. Either becomes the
  selection.
- A new copy's drips are numbered after the others. It comes without any, and the page says so, if
  With drips is off or they'd make more than 12. Those past a wall count, since they may come back.
- Each drag, step, Delete, Cut, Paste or Repeat that changes the piece is one step of Undo.
- V takes the Select tool to the pool, where Shift and the arrows draw a rectangle. The arrows alone
  then step it, unless a slider has the focus. On a narrow screen, the selection's buttons take the
  place of the swatches while Select is the tool.

*Proved:* Any route to a place gives the same tiles and drips, and keeps the speed. Back where it
began, every tile and drip is as it was, and selecting and letting go change nothing. Some of the
rectangle is always in the pool, and a move that leaves some there is made in full. A copy comes
with its drips just as above, and deleting one that has just been laid gives back the piece.

*Proved for a rectangle that you've selected:* Each held tile that's in the pool lies at its new
spot as it was. Each held drip that's in the pool keeps its weight and its place in the order, and
its fall shifts with it. No tile changes but where those began and now lie, and any other drip
changes only its number.

*Only tested:* The moves of a pasted or repeated copy are compared with a slow model. How far each
control moves a selection, and which ones let it go, aren't proved either.

## Keeping your work

**You never lose your piece to an opening, a link, a crash or another tab, unless you're told that
it can't be kept, and agree.** The exceptions are listed below.

- The page asks before it replaces your piece, and then keeps that under **Open** until you delete
  it. If the browser won't store it, the page says so, and replaces it only if you then agree.
- A link that you open is never dropped without a word. It stays in the address bar until you've
  answered its question, so a reload asks again. If it can't be read, the page says so until you
  dismiss that.
- Tabs share the open piece. They can come to hold different ones, if the browser refuses a save or
  its data is cleared. Then the next to save stays open, the other goes under Open, and a tab says
  so until you dismiss that. That holds for a tab that was frozen, or left for another page.
- For that last case, a tab's history holds a copy of its piece. Clearing the site's data doesn't
  remove it.
- Undo has 200 steps, and another tab's change empties it. So if that lets go of a selection that
  was covering a tile, or had a tile or a drip past a wall, the piece from before you moved, pasted
  or repeated it is kept under Open, and your tab says so. A Cut and a Paste past a wall may keep
  two pieces: if that piece lacks the copy's original, the one that it came from is kept too.
- After a crash, your work comes back a moment after the page opens, and takes the place of any
  change that you made in that moment. That change is usually dropped. But if the page had opened
  with no saved piece, as it can in a new browser, the changed piece goes under Open, and the page
  says "Another tab has changed the mosaic." If nothing comes back, the change is saved then. The
  page warns you if that wait passes three seconds.

The list under Open works like this:

- It outlasts a reload, closing the browser and a crash, and is the same in every tab. The page
  drops nothing from it to make room, but it's only in this browser, and goes if the data is
  cleared.
- A kept piece comes back with exactly the tiles, drips and speed that it had. Opening it leaves it
  on the list, and changes to the open piece don't touch it.
- An untouched example isn't listed, and no piece is listed twice. Two pieces are the same if they
  have the same tiles, glazes included, the same speed, and the same drips under the same numbers.
- The most recently replaced comes first, after the examples, even if the clock has been set back.
  Each shows its count of tiles, and the date and time when it was last replaced.
- The page asks before it deletes one, and that never changes the open piece.

These are the ways that work can still be lost:

- If two tabs change the piece within a few milliseconds, only one change stays, since the browser
  has no lock on it.
- Reloading or closing a tab loses what its selection hides. After an opening in the same tab, only
  Undo has that.
- A slider's interrupted touch isn't saved until the next change.
- If the browser discards a tab and the data is then cleared, that tab's piece may be lost. This is
  untested. If Back loads the page afresh after a clearing, keeping its piece needs a browser with
  the Navigation API.
- A link that has been cut short is refused, but an older one, which begins "#1.", can lose whole
  drips unnoticed.

*Proved:* The check before an opening passes only if you agreed and your piece was kept, or you
agreed to lose it, or it's an untouched example or the very piece that's being opened. A piece
counts as kept only if the browser said that it was stored, or it was found there already. Only one
function writes the saved piece. It does so only after the wait for a crash's work, and only if the
tab's last look for a piece that it hasn't seen found none. Such a piece gets the same check, but
you aren't asked before it's kept.

*Also proved:* Each tile that a selection covers is still in the pool, or in a piece that it gives
to be kept. For a rectangle that you've selected and moved, that can only be the piece that you
selected it in. A new entry under Open is made from its piece, has its count of tiles, and sorts
ahead of all that are listed, and sorting leaves none out. Nothing writes to the list's storage but
keeping a piece, checking for room, and deleting one. Reading a link never panics.

*Only tested:* It isn't proved that the piece which is replaced is the one that was checked, that
the wait and the look find what they should, or that a tab notices a clearing. Nor is it that what's
past a wall counts as hidden, that the right pieces are then kept, or that pieces and links read
back as they were. The wait relies on the order in which Stet reads its storage, which isn't
documented, so test/crash_then_open_another.mjs checks it.

## Closing a menu or a question

**A press that's meant for a menu or a question never lays or lifts a tile, adds a drip or changes
your selection.**

- For half a second after a click or a tap closes a menu, a question or the help, another in the
  same place is ignored, and starts that half second again. The same place is within 8 pixels, or 32
  for a finger. A press anywhere else works at once.
- A key that closes one does nothing more until it's released and pressed again.

None of this is proved. The tests close each one by mouse, finger and keys.

## The code

To check it, run `stet prove --thorough`, and then `stet test --thorough --scripts`.

- **site/src/rules** has the rules, as plain functions with their claims. Start with sightline.stet,
  which is the one place where the water meets the floor. picture.stet runs as Wasm, and player.stet
  on the audio thread. Every change to the piece goes through draft.stet, and the claims at the top
  of site/src/app.stet say who may change its tiles. rules/proofs has lemmas, and the project's
  proofs/found has proofs that took Stet a long search.
- **site/src/state** has what the page knows, and **site/src/views** what it shows. Of the files
  that look after the piece, each calls only those that are below it here:

  | File | Its job |
  |-|-|
  | library.stet | Opens, deletes and shares pieces |
  | gestures.stet | Turns changes into steps of Undo, and has each one saved |
  | saving.stet | Keeps the open and the saved piece in step, across tabs, crashes and clearings |
  | studio.stet | Holds the open piece, its selection and its history |
  | saved_piece.stet | Reads the saved piece |
  | keeping.stet | Keeps a piece that would be lost, or else asks |
  | shelf.stet | Stores the pieces that are listed under Open |

- **The page tests** are in site/src, in a file for each subject. They share the pieces in
  pieces.tests and the helpers in visitor.tests. The rules' tests share builders.tests, and listen
  with ear.tests, which has no code in common with the synthesizer.
- **The scripts in test/** use a real Chromium to listen to the built page, to crash or freeze it,
  to fill or clear its storage, and to refuse it the clipboard.

The page uses Stet's look, icons, dialogs, menus, toasts, tooltips, shortcuts and undo. It leaves
out extra/zoomable and extra/gestures, since they pan on a drag, and here a drag lays or moves
tiles. A phone gets a switch for larger tiles instead. It leaves out extra/data_table, since nothing
is a table. The key and the scale are menus, and not selects or comboboxes, which would take the
letters that are shortcuts.
