# The Tune Inside the Postcard

This is a web page for composing a melody that contains itself: play every third note, and you hear
the same tune, slower. The melody is a row of houses on a postcard, and through a hole in the sky is
the postcard of every third note, with the same houses and a hole of its own. The page synthesizes
all of its sound.

A melody is a loop of **steps**, counted from 0, and each holds a note, which is a pitch or a rest.
A **zoom** says which steps the slower copy takes. A zoom of 3, which the page calls the 3rd, takes
steps 0, 3, 6 and so on, wrapping around the loop. For that to be the same tune, step 1 has to match
step 3, step 2 has to match step 6, and so on. Steps that are tied together like this are a
**family**, and always share a note. The more families a loop has, the more notes you can choose.

## Run it

The page is written in Stet. Run these commands from the project's top folder.

    stet run --watch       # serves the page, and prints its address
    stet test              # runs the tests, some of them in Chromium
    stet test --scripts    # also listens to the built page, and looks at it
    stet prove             # proves the claims
    stet release           # writes the site to site/dist

## Compose a first tune

A first visit opens Harbor morning, which has the 3rd as its zoom.

1. Set **Length** to 8, and press **Clear**. The page says "8 steps in 5 families".
2. In the grid, click C at step 0, D at step 1, E at step 2 and G at step 4. Steps 3 and 6 follow
   their families, so the grid reads `C D E D G – E –`, where a dash is a rest.
3. Look at the row under the grid. It takes steps 0, 3, 6, 1, 4, 7, 2 and 5, and reads the same.
4. Untick **Chimes** and **Bass**, and press **Play**. The harp plays those steps at a third of the
   speed, and you hear the tune that you wrote.

For other places to start, try **Album**, **Surprise me** or **Start from a phrase**.

## What is proved, and what is only tested

Each subject below lists its proved rules, and then those that are only tested. A proof covers every
length, zoom and melody that the page allows, and the files that are named with it are in site/src.

The proofs are about values. They stop where those are handed to the screen, the clock, the storage
or the loudspeaker, and they don't rule out a panic. So it's only tested that the controls call the
rules with the right values, that the postcards, grid, chart and dialogs show the answers, and that
the player sounds them.

Stet's pages are experimental, and this one has only been tried in Chromium. No real phone, screen
reader or sound card has been tried. The tests render the sound offline, on a clock of their own, so
they don't try a browser's rules on autoplay either.

## Lengths, zooms and families

A loop has 4 to 64 steps, a zoom from 2 to 9, and perhaps a second zoom, which cuts a second hole.
With a zoom of `z` and a length of `n`, step `i` has to match step `i × z mod n`. Any zoom works
with any length, even if they share a factor.

These rules are proved, in tunes.stet, families.stet and freedom.stet:

- Taking every chosen step, wrapping around the loop, reproduces the melody exactly, rests included.
  With two zooms, both do. That holds for a tune from a link or a save too.
- Only steps that are forced to match are in one family: any melody that gave two of them different
  notes would be changed by a zoom. Steps in different families can differ.
- The chart counts the families at every length, and names all the lengths that have the most. It
  stars just those, and each length above 4 that beats all shorter ones.

One rule is checked at run time: the two zooms are never equal. The page ignores such a choice, and
any other code that made such a pair would panic before it could be saved.

## Your tune, and what's showing

**Your tune** is the melody that you last chose, with the length and zooms that it had then. You
choose one only by changing a note, or by Merge, Clear, Surprise me, Spread out, a phrase, the album
or a link. The first five go by the notes that are showing, so they drop any others until you Undo.
A **piece** is what's showing, with its scale and tempo.

These rules are proved, in tunes.stet and drafts.stet:

- What's showing is your tune, regrouped for the length and zooms that are set now. It's cut short
  or repeated, and each family takes the note of its first step. So the same settings show the same
  notes, your tune's own show all of it, and changing or dropping a zoom can bring hidden notes back.
- No length, zoom, scale or tempo replaces your tune. A new length or zoom keeps the scale and tempo.
- A piece counts as **regrouped** exactly when its length or a note differs from your tune's. At your
  tune's length, the **hidden** notes are exactly those of yours that differ, rests included, and
  their count is right. At other lengths none are listed.
- **Back to my tune** restores its notes, length, zooms and pins, keeps the scale and tempo, and
  leaves no review open.

It's only tested that a line above the grid says when the piece is regrouped, counts the hidden notes
and offers Back to my tune. The same goes for the grid's outline of each hidden note, which a screen
reader is told of with the step's value.

## Changing notes

These rules are proved, in tunes.stet, drafts.stet and muse.stet. Each leaves out the families that
a phrase protects, as "Pins" explains.

- Giving a step a note changes its whole family, and no other step. Giving it the note that it
  already shows changes nothing, and so doesn't choose a new tune.
- **Clear** gives every family a rest.
- **Surprise me** gives a different melody, with the same length and zooms.

## A second zoom and its review

A second zoom may join families that have different notes. Each such **conflict** is shown in a
**review**, where you pick the note to keep, and can hear the result before you press **Merge**.

These rules are proved, in merges.stet and drafts.stet:

- Adding a second zoom changes no note by itself. Adding one, or changing either of two, opens a
  review exactly when the notes that are showing conflict. A new length, a lone zoom and Off never do.
- Neither the piece nor your tune changes until you merge.
- The conflicts are exactly the joined families whose notes differ. Each offers each of its notes
  once, with exactly the steps that have it.
- Merge gives each conflict the note that's picked, and its count of changed notes is right. It
  changes no other note that's showing, nor any other of your tune unless the piece is regrouped.
- A review is always of the notes as they are now, so Merge can't overwrite a later change.

These are only tested:

- The review blocks other changes. If one did reach the tune, it would withdraw the merge.
- Exactly when the piece is regrouped, the review warns that Merge will replace your tune, and gives
  the count of hidden notes. A screen reader is told too.

## The finder

**Start from a phrase** opens the finder, which offers the loops that have room for a few notes of
your own. A loop **holds** a phrase from a step if the phrase, wrapping around the end, is no longer
than the loop and gives no family two different notes.

These rules are proved, in offers.stet and drafts.stet:

- For a zoom or a pair, the offers are exactly the lengths that hold the phrase, shortest first, each
  from its earliest step. If any tune at all has the phrase, its length is offered.
- An offer's tune has the phrase, note for note, where it says. The families that the phrase gives no
  note are free. They rest, and their count is right.
- **Use it** makes the offer your tune, keeps the scale and tempo, and leaves no review open. It pins
  just the phrase's steps, except for any `?`.

These are only tested:

- A phrase is 2 to 16 words with spaces between them. Each is a note of the current scale, a rest, or
  `?` for any note, and they can't all be `?`. A rest is a long or short dash, or the word `rest`.
  Capitals don't matter, `b` does for ♭, and an apostrophe for ′.
- If a phrase has several mistakes, the finder names the first bad word before a wrong count.
- The finder counts the lengths that hold the phrase for each lone zoom, and for your pair if two are
  on. The one that's picked offers its lengths, or else says how many of the first notes would fit.
- A `?` counts toward a phrase's length, even at either end, and among the notes that would fit.
- **Hear it** plays the chosen offer's whole loop from step 0, in place of whatever was playing, and
  follows your choice. Leaving the finder stops it.
- Only Use it changes or saves anything. The finder keeps what you typed until a reload.

## Pins

The **pins** are the steps of your tune that hold your phrase. The phrase is **broken** while a
length or a zoom leaves a pinned step missing or showing another note. The **marks** are the pins that
are in force, and a family that has one is protected.

These rules are proved, in drafts.stet and merges.stet:

- While the phrase is whole, every pin is marked. While it's broken, none is, and changing a note,
  Clear, Surprise me, Merge or Spread out drops the pins.
- Changing a note, Clear and Surprise me never change a protected family, or unmark it. If they have
  no other family to change, they change nothing.
- No length, zoom, scale, tempo or canceled review changes the pins. **Unpin** removes them all, even
  a broken phrase's, and changes nothing else.
- A conflict starts with the note of its lowest marked step, or else of its first step.
- A review's warning about your phrase is due exactly when Merge would unpin it: when it's broken, or
  your picks would change a marked step. Merge then drops all the pins, and otherwise keeps them all.

These are only tested:

- The grid and the review draw the marks, the review shows its warning, and a screen reader is told
  of them. The line above the grid says when the phrase is broken.
- When the pins leave a control nothing to change, the page says why.
- The album, a link or another phrase drops the pins.

## Spreading out

**Spread out** doubles the loop, to make room for passing notes. What was at step 3 goes to step 6.

These rules are proved, in tunes.stet and drafts.stet:

- The new tune has every note that was showing, in order and each followed by a rest. It keeps the
  zooms, scale and tempo, and leaves no review open.
- Each marked step's pin moves with its note, even if no family is free. Nothing else is pinned.
- It's refused only if the loop has more than 32 steps, or the result wouldn't contain itself. If no
  zoom is even, it works for every loop of up to 32 steps, and writing in a gap then changes none of
  the old notes.

These are only tested:

- If either zoom is even, only a loop of rests can be spread out. An even zoom ties every gap to a
  note that's already there: with the 2nd, the gap at step 1 has to match step 2. The gaps aren't
  filled with those notes instead, since writing in one would then change the old notes too.
- When it's refused, nothing changes, and the page says why.
- A tune that's playing plays on. It keeps counting its steps, as with a new length, and doesn't jump
  to where the last note has moved.

## Listening

**Play** sounds the fast and slow copies together. **Step through**, or a click on a hole, speeds a
slow copy up until it has become the tune, and **Keep falling** does that over and over.

These rules are proved, in score.stet, playheads.stet and scales.stet:

- The score, which the player is given to sound, has a copy at full speed, one for each zoom and one
  that's zoomed twice, each on its own instrument. Each plays every note, in order and at its own pace.
- Whenever a slow copy in the score begins a note or a rest, the fast copy begins the same one. That
  also holds while stepping through one of the tune's holes.
- Every scale has eight pitches that rise from C, and no two scales are the same.

These are only tested:

- Every copy is sounded on time and in tune, without clipping, and each scale has the intervals that
  go with its name.
- While stepping through, the speed rises, the front card's copies fade out as the next card's fade
  in, and the camera follows.
- Unticking a copy mutes just that one. It follows the instrument and not the speed, also for Hear it
  and Hear the result.
- Stop and unticking act at once, and no note begins after them. Otherwise a note that has begun is
  held for its full time, even if you change the tune or the tempo.
- The player usually works only 0.15 s ahead, so a device that's too slow for that can stumble even
  when it's left alone. After a stall, the tune goes on from where it was.
- The tune keeps time when a change to the notes, by any control, holds the page up for 0.7 s or less.
  A new length, zoom or scale counts as one, and so does opening, changing or closing a review. For a
  second afterward, other changes may be heard up to a second late.

## Undo

These rules are only tested:

- **Undo** takes back one change, such as Back to my tune or Spread out. Moves of one slider, with no
  other change between them, count as one.
- Undo, Redo and a reload bring back your tune and its pins, along with what was showing.

## Saving

The browser keeps the last 1,000 melodies from all tabs, and each change to the notes or the pins
counts as a new one. There are no named pieces, so only a link keeps a piece for good. A browser
that's killed may lose its last minute of saves.

These rules are proved, in codes.stet, pieces.stet and notebooks.stet:

- The entry that a save writes reads back as the same piece, with your tune and its pins.
- A save keeps every other melody, except for the oldest of 1,000. It may replace an earlier save of
  the same tune and pins.

These are only tested:

- Each change goes into the browser's storage and comes out again, but a review's picks aren't saved
  until you merge.
- A melody is kept with only its latest length, zooms, scale and tempo.
- A visit opens the melody that was changed last, and Undo leads back through the rest.

## Links

It's proved, in codes.stet and pieces.stet, that the text in a link reads back with the same notes,
zooms, scale and tempo. These rules are only tested:

- **Copy a link** gives what's showing, without any hidden notes or pins. If the browser won't copy
  it, it's shown whole beside Dismiss, and a triple click selects just the link.
- A damaged link is refused, and isn't opened with other notes.
- A link's piece is saved only once you change it, and as you changed it, so keep the link if you
  want the piece as it came.
- Until then, going between it and your own piece by Undo and Redo saves nothing. A reload opens the
  link's piece if that's showing, and a fresh visit opens yours.

## The screen and the keyboard

These rules are only tested, in windows from 320 to 1,280 pixels wide:

- The grid, the finder, the review and Spread out work by keyboard, and the step, offer or conflict
  that has the focus is in sight.
- The finder, the buttons and an uncopied link fit a phone, and no row of numbers runs together.
- The line above the grid always has its room kept, so its coming and going moves nothing, with a
  mouse or by touch. A second zoom does take room for its own row under the grid. On a phone, the room
  for its instrument's box is always kept.
- The grid, the chart, the review's pictures, the marks and the outlines show in light and dark high
  contrast. There, a review's conflicting and changed notes are solid. The rest are hollow, or have
  only their tops in a loop of more than 26 steps.

## The code

The rules are in files with no vars or views, such as those named above. A `Draft` holds the `piece`
that's showing, `your_tune` and its `pins`, and works out its `marks()`.

- showing.stet has the present draft, which everything else reads. Only the commands in studio.stet
  change it. timelines.stet has Undo and Redo, and saves.stet has the storage and the address.
- player.stet has the controls for listening. lineup.stet chooses what plays, scheduler.stet hands it
  to speaker.stet ahead of time, and follower.stet follows the sound for the pictures.
- Each part of the page has its own file, and app.stet puts them together.
- Most tests are beside what they test. sessions.tests draws whole sessions in two tabs, and the
  scripts in test/ listen to the built page and measure it in Chromium.

The page uses Stet's look, icons, dialog, menus, toasts, shortcuts, list keys and undo. It leaves out
extra/data_table, since the grid is a piano roll and the finder's offers are one choice in a fixed
order, and extra/zoomable, since the camera follows the music through an endless picture and isn't
steered by hand. Every control has its words beside it, so there are no tooltips.
