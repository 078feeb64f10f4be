# The Tune Inside the Postcard

A web page for composing a melody that contains itself: play every third note, and you hear the same
tune, slower. The melody is a row of houses on a postcard, and through a hole in the sky is the
postcard of every third note, with the same houses and a hole of its own. The page synthesizes all
of its sound.

It's written in Stet. Stet's pages are experimental, and this one has only been tried in Chromium.

    stet run --watch       # serves the page, and prints its address
    stet test              # runs the tests, some of them in Chromium
    stet test --scripts    # also listens to the built page, and looks at it
    stet prove             # proves the claims
    stet release           # writes the site to site/dist

## Using it

- **Play** sounds the fast and slow copies together. Untick one to hear the others alone.
- **Step through**, or a click on the hole, speeds the slow copy up until it has become the tune.
  **Keep falling** does that over and over.
- Click in the grid to give a step a pitch or a rest. Its whole family follows.
- Choose a **length** from 4 to 64 and a **zoom** from 2 to 9. The chart counts the families at each
  length, and stars the roomiest.
- A **second zoom** cuts a second hole. If it joins steps that differ, you see them first, choose
  which note to keep, and can hear the result before you merge.
- **Start from a phrase** finds the loops that have room for a few notes of your own, and pins them.
- **Spread out** doubles the loop and puts a rest after every step, to make room for passing notes.
- **Album** and **Surprise me** give you somewhere to start, and **Copy a link** shares a piece.
- **Undo** takes back a change. Moves of one slider, with no other change between them, are one step.

## Keeping time

- The tune keeps time whenever a change to the notes, by any control, holds the page up for 0.7 s or less.
  A new length, zoom or scale counts as one, and so does opening, changing or closing a review.
- For a second after such a change, other changes may be heard up to a second late. Otherwise the player
  works only 0.15 s ahead. Stop and unticking always act at once, and no note begins after them.
- After a longer stall, the tune goes on from where it was.

## Your tune

Your tune is the melody that you last chose, with the length and zooms that it had then. You choose one
by changing a note, or by Merge, Clear, Surprise me, Spread out, a phrase, the album or a link. Undo, Redo
and a reload bring it back along with what was showing, and nothing else replaces it.

- What's showing is always your tune, regrouped for the length and zooms that are set now: it's cut
  short or repeated, and each family takes the note of its first step. So dropping or changing one of two
  zooms can bring hidden notes back. Adding a second zoom changes no note by itself.
- While the length or any note differs from your tune's, a line above the grid says so. Its room is
  always kept, so its coming and going moves nothing. A second zoom does take room for its own row
  under the grid. On a phone, the room for its instrument's box is always kept.
- At your tune's own length, the line counts the steps that differ, rests included. The grid outlines
  your note at each of them, and a screen reader is told of it with the step's value.
- **Back to my tune**, on that line, restores its notes, length and zooms, and keeps the scale and
  tempo. It opens no review, and is one step for Undo.
- While that line is showing, a review warns that Merge will replace your tune, and gives the line's count.

## Your phrase

A phrase is 2 to 16 words with spaces between them. Each is a note of the current scale, a dash for a
rest, or `?` for any note, and they can't all be `?`. Capitals don't matter, `b` does for ♭, and an
apostrophe for ′.

- A loop holds the phrase from a step if the phrase, wrapping around the end, is no longer than the loop
  and gives no family two different notes. Rests count as notes.
- The finder counts the lengths that hold it for each lone zoom, and for your pair if two are on. The one
  that's picked offers those lengths, each from its earliest step, or else says how much would fit.
- Only **Use it** changes or saves anything. It chooses a new tune, with rests in the families that the
  phrase gives no note, and pins the phrase's steps, except for any `?`.
- The grid marks the pinned steps. An edit, Surprise me and Clear leave their families alone, and say why
  if that leaves them nothing to change. **Unpin** removes the pins, and changes nothing else.
- The pins belong to your tune, so Undo, Redo, a reload and Back to my tune bring them back. The album, a
  link or another phrase drops them, and a copied link has none.
- While a length or a zoom leaves any pinned step missing or showing another note, the phrase is broken.
  The line above the grid says so, no step is marked or protected, and choosing a new tune drops the pins.
- A review marks the pinned notes, and each conflict starts with that of its lowest pinned step. If the
  picks would change a pinned step, or the phrase is broken, the review warns you, and Merge drops the pins.

## Spreading out

**Spread out** makes a new tune of the notes that are showing: what was at step 3 goes to step 6, rests
included, and each odd step is a new rest. It keeps the zooms, scale and tempo, opens no review, and is one
step for Undo. A tune that's playing plays on.

- Marked steps take their pins with them, even if no family is free, and the new steps aren't pinned. A
  broken phrase's pins are dropped.
- A loop of more than 32 steps has no room to double, so the button changes nothing, and says why.
- It does the same if the rests would stop the tune from containing itself. That happens when either zoom
  is even, unless the loop is all rests: with every 2nd note, the gap at step 1 has to match step 2.
- An even zoom ties every gap to a note that's already there. The gaps could be filled with those notes, but
  then writing in one would change the old notes too, and with every 2nd note the result would only be the
  tune played twice.

## The rules that it keeps

Steps are counted from 0, so with a zoom of `z` and a length of `n`, step `i` has to match step
`i × z mod n`. Any zoom works with any length, even if they share a factor.

An edit, Merge, Clear, Surprise me and Spread out go by the notes that are showing, and so do the rules
about them below. The result becomes your tune, so any hidden notes are dropped, until you Undo.

These are **proved**, for every length, zoom and melody that the page allows:

| Rule | Where, in site/src |
|-|-|
| Taking every chosen step, wrapping around the loop, reproduces the melody exactly, rests included. With two zooms, both do. | tunes.stet |
| Only steps that are forced to match are linked: any melody that gave two linked steps different notes would be changed by a zoom. Steps that aren't linked can differ. | families.stet, tunes.stet |
| Editing a step changes its whole family, and no other step. If the family has a marked step, it changes nothing. | tunes.stet, drafts.stet |
| What's showing is your tune regrouped: each family takes the note that its first step has in your tune. So the same length and zooms show the same notes, and your tune's own show your tune. | tunes.stet, drafts.stet |
| No length, zoom, scale or tempo replaces your tune, and nor does a review until you merge. A new length or zoom keeps the scale and tempo. | drafts.stet |
| Adding a second zoom changes no note. Adding one, or changing one of two, opens a review exactly when the notes that are showing conflict, and nothing changes until you merge. A new length, a lone zoom and Off never open one. | drafts.stet |
| A piece counts as regrouped exactly when its length or a note differs from your tune's. At your tune's length, each of your notes is either showing or listed as hidden, and their count is right. Nothing else is listed. | drafts.stet |
| Going back to your tune restores its notes, length, zooms and pins, keeps the scale and tempo, and leaves no review. | drafts.stet |
| A merge's conflicts are exactly the joined families whose notes differ. It changes no note outside them, and each keeps a note that it already had. | merges.stet |
| Unless what's showing is regrouped, Merge changes no note of your tune outside the conflicts. | drafts.stet |
| A conflict offers each of its notes once, with exactly the steps that have it. The one that's picked is the one that's merged, and the count of changed notes is right. | merges.stet, drafts.stet |
| A merge under review is always of the tune as it is now, so it can't overwrite a later change. | drafts.stet |
| For a zoom or a pair, the offers are exactly the lengths that hold the phrase, shortest first, each from its earliest step. If any tune at all has the phrase, its length is offered. | offers.stet |
| An offer's tune has the phrase, note for note, where it says. Its free families rest, and their count is right. It's a tune like any other, so it links no steps that its zooms don't. | offers.stet |
| Using an offer makes it your tune, keeps the scale and tempo, leaves no review, and pins just the phrase's steps, except for any `?`. | offers.stet, drafts.stet |
| An edit, Surprise me and Clear never change a marked step's note, or unmark it. Clear gives every other family a rest. With no other family, Clear and Surprise me change nothing. | drafts.stet |
| The phrase is broken exactly when a pinned step is missing or shows another note. Then no step is marked, and an edit, Surprise me, Clear or Merge drops the pins. Otherwise they're all marked. | drafts.stet |
| No length, zoom, scale, tempo or canceled review changes the pins. Unpin removes them all, and changes nothing else. | drafts.stet |
| A conflict starts with the note of its lowest marked step, or else of its first. The warning about your phrase is due exactly when Merge would unpin it: when it's broken, or your picks would change a marked step. Merge then drops all the pins, and otherwise keeps them all. | merges.stet, drafts.stet |
| Spreading out makes a new tune of twice the length, with every note that was showing, in order and each followed by a rest. It keeps the zooms, scale and tempo, and leaves no review. | tunes.stet, drafts.stet |
| Each marked step's pin moves to twice its step, where it's marked and on the same note. Nothing else is pinned, so a broken phrase's pins are dropped. | drafts.stet |
| Spreading out is refused only if the loop has more than 32 steps, or the result wouldn't contain itself. If no zoom is even, it works for every loop of up to 32 steps, and writing in a gap then changes none of the old notes. | tunes.stet, drafts.stet |
| The chart has every length, with its number of families. It names all the lengths that have the most. It stars just those, and each length above 4 that beats all shorter ones. | families.stet, freedom.stet |
| The score, which is what the player is given to sound, has a copy at full speed, one for each zoom and one that's zoomed twice, each on its own instrument. Each plays every note of the tune, in order and at its own pace. | score.stet |
| Whenever a slow copy in the score begins a note or a rest, the fast copy begins the same one. That also holds while stepping through one of the tune's holes. | score.stet, playheads.stet |
| Any tune that's opened from a link or a save contains itself. | tunes.stet |
| The text that's written in a link or a save reads back with the same notes, zooms, scale and tempo. A save also gives back your tune and its pins. | codes.stet, pieces.stet, notebooks.stet |
| A save keeps every other melody that's been saved, except for the oldest of 1,000. It may replace an earlier save of the same tune and pins, and with it that save's scale and tempo. | notebooks.stet |
| A surprise has the same length and zooms as the tune before it, and a different melody unless every family has a marked step. | muse.stet, drafts.stet |
| Every scale has eight pitches that rise from C, and no two scales are the same. | scales.stet |

The proofs are about values, and stop where those are handed to the screen, the clock, the storage or
the loudspeaker. They don't rule out a panic. So these are **only tested**:

- That the controls call those rules with the right values.
- What the postcards, the grid, the chart and the list of conflicts show, and that the step or the
  conflict that has the keyboard's focus is in sight.
- That the grid, the chart, the review's pictures, the pins and the outlines show in light and dark high
  contrast, and that no row of numbers runs together. test/looks.mjs measures those in Chromium.
- That the line and the outlines show those hidden notes, what a screen reader is given for them, and
  that the line moves nothing, in windows from 320 to 1,280 pixels wide, with a mouse or by touch.
- Reading a phrase from what you type, and how much of its opening would fit.
- What the finder shows and plays, and that it works by keyboard and in a phone's window.
- That the grid and the review draw the marks and the warning about your phrase, what a screen reader is
  given for them, and the sentences that say why nothing changed.
- That a review warns of replacing your tune exactly when it's regrouped, and tells a screen reader.
- That an even zoom keeps every loop but a silent one from being spread out, the sentences that say why
  Spread out changed nothing, that the tune plays on, and that the button works by keyboard and fits a phone.
- That the player sounds every copy in the score on time, and mutes just the ones that you untick.
- That it keeps time through a holdup, how soon each control is heard, and that no note begins after Stop.
- The speed, the fades and the camera while stepping through.
- That each scale has the intervals that go with its name, and the instruments' tuning and loudness.
- That sound comes out. test/sound.mjs and test/timing.mjs have Chromium render the built page's Web Audio,
  and check each copy's pitches and rests, the rhythm, holdups, muting, Stop and clipping. They render offline
  on a clock of their own, so they don't try a sound card or a browser's own rules on autoplay.
- That a damaged link is refused, and isn't opened with other notes.
- That a link which the browser won't copy is shown whole, beside Dismiss, in windows from 320 pixels wide,
  and that a triple click selects just the link. test/uncopied_link.mjs measures that in Chromium.
- Undo, that each change is saved, which melody a visit opens, and getting the text into and out of the
  browser's storage and a link. sessions.tests draws whole sessions in two tabs, and checks that the next
  visit can get back every melody that Surprise me or Spread out made.
- That only looking at a link never changes what your next visit opens.

One rule is **checked at run time:** the two zooms are never equal. The studio ignores such a choice,
and any other code that made such a `Shape` would panic before it could be saved.

## Choices that the brief left open

- A new length or a lone zoom opens no review. The line and the outlines show what it hid.
- Changing either of two zooms shows its conflicts, just as adding the second does. That goes by the
  notes that are showing, and not by hidden ones.
- Off opens no review, and brings back the notes that the second zoom hid.
- Giving a step the note that it already shows changes nothing, and so doesn't choose a new tune.
- A copied link holds what's showing, without any hidden notes.
- There are no named pieces. A melody is gone after 1,000 newer ones, each change to its notes or pins
  counting as one, and only a link keeps a piece for good.
- Unticking follows the instrument and not the speed, also for **Hear the result** and **Hear it**.
- A phrase may also have the word `rest`, as the grid names that row, and a dash may be long or short. If
  it has several mistakes, the finder names the first bad word before a wrong count.
- A `?` counts toward a phrase's length, even at either end, and among the first notes that would fit.
- The finder keeps what you typed until a reload.
- **Hear it** plays the chosen offer's whole loop from step 0, in place of whatever was playing, and
  follows your choice. Leaving the finder stops it.
- While the phrase is broken, a review has no marks. Unpin still works.
- A tune that's spread out while it plays keeps counting its steps, as with a new length, and doesn't jump
  to where the last note has moved.
- In high contrast, a review's conflicting and changed notes are solid. The rest are hollow, or have only
  their tops in a loop of more than 26 steps.
- The review's dialog blocks other changes. If one did reach the tune, it would withdraw the merge.
- The browser keeps the last 1,000 melodies from all tabs, each with its latest length, zooms, scale
  and tempo. A visit opens the one that was changed last, and Undo leads back through the rest. A review's
  choices aren't saved until you merge, and a browser that's killed may lose its last minute of saves.
- A link's piece is saved only once you change it, and as you changed it, so keep the link if you want the
  original. Until then, going between it and your own piece by Undo and Redo saves nothing. A reload opens
  the link's piece if that's showing, and a fresh visit opens yours.
- A note that has begun is held for its full time, even if you change the tune or the tempo meanwhile.

## The code

The rules are in files with no vars or views: those in the table, and phrases, shapes and instruments.
Your tune is a `Draft`'s `original` with its `pins`, and its `marks()` are the pins that are in force.
studio.stet holds the piece and its history, player.stet plays it, and speaker.stet talks to Web Audio.
Each part of the page has its own file, which app.stet puts together.

It uses Stet's look, icons, dialog, menus, toasts, shortcuts, list keys and undo. It leaves out
extra/data_table, since the grid is a piano roll and the finder's offers are one choice in a fixed order,
and extra/zoomable, since the camera follows the music through an endless picture and isn't steered by
hand. Every control has its words beside it, so there are no tooltips.
