# Between the Piano Keys

This is an interactive essay for pianists who have never met maqam, the Arabic system of melodic modes. It shows what's lost when a fixed keyboard plays notes that lie between its keys, and works out which keys to retune. Pitches are counted in cents, and a semitone has a hundred of them.

The essay is a letter from a made-up Cairo ensemble, with seven figures:

1. Slide one note between E♭ and E, and see it beat against each key.
2. Build a scale from overlapping groups of notes, each called a jins, and slide its notes.
3. Play a made-up phrase, and then a piano's version of it.
4. Compare twelve equal steps with twenty-four.
5. Move the phrase from its home note to a new start.
6. Choose a tolerance, which is the largest miss that you'll accept, and get the list of keys to retune.
7. Line up an evening's pieces, get the fewest setups of the keyboard that play them, and print the plan.

To slide a note, drag its large bead, or give the bead the focus and use the arrow keys. The sound switch stays in the window's corner.

## Running it

It's a web page with no server, written in Stet. You need Node 22.15 or later, and some of the tests need Chromium.

    stet run --watch    # serves the page at http://127.0.0.1:8080
    stet test           # runs the tests
    stet test --scripts # also checks paint, touch gestures, printing, real sound and the source's words
    stet prove          # proves the claims
    stet release        # writes the site to site/dist, to be served at the top of a site

## An example

Open the page for the first time, or in a private window. It begins with Maqam Rast as our oud player tunes it, on a keyboard of 12 steps, with a tolerance of 10 cents.

Scroll to Figure 6. It says "Maqam Rast on C4: 2 notes are beyond your tolerance." and gives this retuning list:

    Key   Retune it     To play
    E♭4   up 42 cents   E½♭ at 318.8 Hz
    B♭4   up 44 cents   B½♭ at 478.2 Hz

In Figure 7, press "Add to the set". Then choose the scale "Nahawand + Hijaz (Maqam Nahawand)" and the tuning "On paper", and press "Add to the set" again. The figure says "2 pieces, 2 setups", and ends with this plan:

    Begin with an untouched keyboard.

    Setup 1, for piece 1
    Key   From untouched   Sounds at
    E♭4   up 42 cents      318.8 Hz
    B♭4   up 44 cents      478.2 Hz

    Setup 2, for piece 2
    E♭4 would have to cover 42 cents.
    Put back E♭4.
    This setup plays only untouched keys.

    After the last piece, put back B♭4.

The two pieces want E♭4 at pitches that are too far apart, so each has its own setup. The second never plays B♭4, so that key can wait until the end. A test in site/src/app.tests follows this example.

## What's proved and what's only tested

The brief, SPEC.md, has four rules.

| The brief's rule | What's proved | What's only tested |
|-|-|-|
| **Moving a phrase preserves every interval exactly, in whole cents.** | The moved phrase begins on the chosen pitch, and keeps its rhythm and the distance between every two notes. Moving it back restores it. | Figure 5 counts the changed intervals rightly. |
| **The retuning list has just the notes beyond the tolerance.** | A note of the phrase is listed exactly when every key is further from it than the tolerance, so one that's right at the tolerance isn't. Nothing else is listed, and each comes once, from low to high. | Figure 6 prints that list. |
| **No example tuning is marked as the only correct one.** | There's no proof. | In every scale and tuning, the rows of tunings are titled as examples, and only the reader's choice is marked. Neither the page nor its source has a word from site/src/verdicts.txt, such as "authentic". A verdict in other words would get past. |
| **Every figure works with the sound off.** | There's no proof. | A tour of every figure and Play button shows the same with the sound on and off. |

The other rules are in the next section. Those that aren't marked **Proved** rely on tests.

| Subject | What's proved | What's only tested, and how |
|-|-|-|
| [Scales](#scales-and-the-phrase) | Proofs cover sliding, the phrase's notes and the nearest keys. | Tests cover all sixty example tunings, their homes, frequencies, and the rest of the tune and its rhythm. |
| [Names](#the-names-of-notes) | Proofs cover the letter, the sign and the octave. | The plain spellings, the cents of each letter and sign, and the written names are compared with a model musician's. |
| [Figure 6](#the-retuning-list-in-figure-6) | Proofs cover the keys, the warnings and the pitches to play. | A model pianist turns keys as the printed rows say, in 37 tunings, which checks the wording and its order. |
| [Figure 7](#the-evenings-plan-in-figure-7) | Proofs cover changes to the set, the setups and the keys to put back. | Worked examples and the model pianist check the wording, the picture and the printed numbers. |
| [Saving](#saving) | Proofs cover changes to the list of tunings. | All of the saving is tested by random steps and reloads, in one tab and several. So is that the page keeps, adds or deletes the thing that it showed. |
| [Sound](#sound) | Proofs cover what the speaker is asked to do. | The checkbox and the pitches asked for are tested. A recording measures one key's pitch, and real silence. |
| [Sliders](#sliders-and-touch) | There's no proof. | Scripts make gestures from every slider on a simulated phone and laptop, and compare pictures at three widths. |
| [Labels](#labels) | Proofs cover the placing of labels whose sizes are given. | The sizes are estimates, so Chromium measures the real text. The proof for Figures 3 and 5 uses the code's own checks for overlap and room, which are only tested, and relies on clear fallback spots, which 8,000 random cases check. |
| [Printing](#printing) | There's no proof. | Tests read the sheet in Chromium's print styles. A script reads back the essay's PDF in both themes, with one piece in the set. |

The proofs are about functions, and say nothing of a call that panics or never ends. It's only tested that the page gives them the reader's choices, and draws, prints and plays their answers. The proofs about the sound switch also rest on Stet's experimental model of a page's state.

## The rules

### Scales and the phrase

- Figures 2 to 7 share one scale. Each of the twenty scales has three different example tunings, whose six inner notes have room to slide both ways. The oud player's and the singer's are invented, and the page says so.
- A scale's notes stay in order, and its home and octave stay 1200 cents apart. An inner note goes where it's put, or stops 50 cents short of its neighbor. **Proved,** though an example's order is checked each time its scale is built.
- Sliding one of an example's notes adds a tuning to that scale's row, with the first free name of "Yours", "Yours 2" and so on. Sliding one of the reader's own changes it in place, and Figure 2 can delete it. A tab that was showing a deleted tuning goes back to its last example.
- A scale's usual home is its lower jins's: C4 for Rast and Nahawand, D4 for Bayati and Hijaz, and Rast's third note for Sikah. But Ushaq Masri's is D4, and Iraq's is an octave below Rast's seventh note.
- The reader's tuning keeps the home that it was made on. If no example of its scale begins there, Figure 5 says "its home" without "usual".
- Home and its octave move only with the whole phrase, which can start from G3 to G4.
- A phrase that's at home follows each scale's usual home, but a chosen start outlasts a change of scale. One that merely matches a scale's home is called home, and stays chosen until the reader moves the phrase onto that home.
- Wherever it's moved, the phrase has the scale's eight notes and no others. It begins on the first, and ends by coming down all eight. **Proved.**
- Either keyboard plays each note on its nearest key, or the lower of two, and keeps the rhythm. Twenty-four steps never miss a note by more than twelve do, and a move by whole semitones changes none of the piano's misses. **Proved.**

### The names of notes

- A name stands for its note's nearest quarter tone, however it's spelled. The octave's number follows the letter, so C♭4 sounds as B3. **Proved.**
- Each quarter tone has one plain spelling, which keys and Figure 1 use. The black keys' are C♯, E♭, F♯, A♭ and B♭. So a note and its key may have different names, as when G♯ is played on A♭4.
- A scale's first note has its plain spelling, and the others are due the letters that follow, in turn. A note takes its due letter if that spells it, alone or with ♭, ½♭, ½♯ or ♯, and otherwise has its plain spelling. **Proved.**
- A note has the same name in all figures that show it from the same start, and for a screen reader.

### The retuning list in Figure 6

- Whoever follows the list can play the phrase within the tolerance, as "Play after retuning" does. That has only pitches that the retuned keyboard can sound: listed notes are exact, and the rest are on their nearest keys. **Proved.**
- The instrument tunes each key by itself, so a row leaves that key's other octaves alone, and home and its octave each get their own row.
- Each row names a key that the keyboard has. No key is listed twice, or taken from a note that needs no retuning. **Proved.**
- A listed note gets its nearest key, or the nearest spare one if another note is using that. Listed notes then trade those keys only if they'd be out of order, so the higher of two is always on the higher key. **Proved.**
- A spare key is one that no other note needs, and of two that are as near, the lower is taken. It may be turned any distance, and pass a note that isn't listed. A row is marked "spare" whenever its key isn't its note's nearest.
- A key is reported as shared exactly when two different notes fall on it, and a scale never puts three on one. **Proved.** If both notes are within the tolerance, they go on sharing it.
- A row has a warning exactly when its key is turned more than 100 cents, or will sound out of order with keys that the phrase plays untouched. It names just those keys, from low to high, and no two of the phrase's keys can change places without one. **Proved.**
- No example tuning needs a piano key turned by a whole semitone, or played out of order, at any start and tolerance.

### The evening's plan in Figure 7

The set is the reader's list of pieces, each of which is a scale, a tuning and a start.

- A set holds up to twelve pieces. The list keeps each, with the pitches that it was added with, until it's removed. A move leaves the others in order, and a removal takes only the piece that it names. **Proved,** and the compiler checks that only a piece's own row removes it.
- A piece is marked "(as it was)" while its scale has no tuning with that name and those intervals.
- A piece is removed without a question, and stops if it was playing. One that's moved plays on, in its new setup.

The plan divides the set among setups, for the tab's own keyboard and tolerance.

- Whoever begins with an untouched keyboard, and does only what the rows and "Put back" say, plays every note of every piece within the tolerance. **Proved.**
- Each note is on the key that Figure 6's list gives it for its piece alone, or else on its nearest. **Proved.**
- The setups take the pieces in turn. A piece joins the latest one unless some key's notes would then span more than twice the tolerance, and the new setup names just those keys. **Proved.**
- No plan has fewer setups with the pieces in that order and on those keys, whatever pitches it gives the keys. **Proved.**
- A setup has rows for just the keys that would miss a note by more than the tolerance if untouched, from low to high. Each is tuned halfway between its lowest and highest notes, or to the lower of two whole cents. **Proved.** Its turn is counted from the untouched pitch, and not from the setup before.
- A setup puts back just the keys that it plays without a row, and that had a row when they were last played, from low to high. So a key that it doesn't play waits, and an evening never has more keys to put back than if none waited. **Proved.**
- The keys to put back after the last piece are exactly those that are then off their own pitches, once each and from low to high. **Proved.**
- Each row has Figure 6's two kinds of warning, against the setup's other keys as it tunes them. Two keys at the very same pitch get none, since neither sounds higher. **Proved,** but it's only tested that every key that the setup plays is compared.
- Play sounds each note at its key's pitch in the setup, and a piece's worst miss is the largest of its eight. **Proved.**

The figure shows the plan in this way.

- It opens with "Begin with an untouched keyboard." It closes with the keys to put back, or else with "After the last piece, the keyboard is untouched." These sentences belong to no setup, and an empty set has neither.
- A setup with no rows says "This setup plays only untouched keys.", after any that it puts back.
- Under each note are its key, and how far the note is above or below that key as it's set up.
- The picture has only the keys that are played, with the highest on top, and a cross between two setups for each key that parted them.

### Saving

- The browser keeps the set, and each of the reader's tunings until they delete it, for all its tabs. The set is in the storage that Stet restores after a crash.
- A tuning is deleted only after a yes. Keeping or deleting one changes no other, and a scale's list of them leaves none out. **Proved.**
- Each tab keeps its own scale, tuning, start, keyboard and tolerance through a reload, even if it has never changed one. Figure 1's note and the sound switch start afresh.
- A new tab begins with the choices of the tab that last changed one. Merely opening or reloading a tab isn't a change.
- If the browser can't save, the page says so and goes on working.

### Sound

- The switch keeps the choice that it's given. Each tone goes to the speaker exactly when the switch is on and the browser has sound, and turning it off asks for silence. **Proved.**
- Nothing else asks the speaker for a tone, only the sound bar moves the switch, and only the synthesizer uses the browser's media. The compiler checks those, and a script checks that no figure has an audio or video element.

### Sliders and touch

- A press takes the nearest bead.
- A string stays where it is in the window throughout a drag. If the drag changes the height of anything above it, the page scrolls by as much.
- The page zooms and scrolls from a slider as it does elsewhere, and that never changes a note, a tuning, the start or the tolerance. Nor does a finger that lands on a slider to stop a gliding page.
- Once a second finger is down, no slider moves until all have lifted. What one finger had already dragged stays.
- No slider draws outside its figure, or over another control. The tolerance's track runs from 0 to 50, and its handle and focus ring are whole.

### Labels

- In windows from 340 to 1280 pixels wide, every note's name, cents and miss can be read, wherever it's slid, and no name prints over another or over a bar. A set of twelve pieces can be read too.
- In Figures 2 and 4, labels stay in order with none over another. They stay inside their row if together they fit it, and none moves if all have room. **Proved,** given their widths.
- A crowded label moves sideways, and a bead never does. A line leads from each name to its bead, and a miss that moves takes the middle of its thread along. Figure 2's group names move too, and keep their outlines' colors.
- In Figures 3 and 5, a name's usual spot is centered over its bar, and a name that has no room there is left out. If that would leave a note unnamed, the name takes its fallback spot, over or under its bar on the phrase's last descent, with a short line to the bar.
- Each of the eight notes is named, and a name in its usual spot overlaps no bar and no other name. **Proved,** given the spots and the names' sizes.
- Names keep clear of Figure 5's bead too. The dashed outline of where the phrase began doesn't count as a bar, and a name is drawn on top of it.

### Printing

- "Print the set" prints only the keyboard, the tolerance, the pieces and the plan, dark on white.
- The browser's own Print gives the essay, with every figure's marks and text, even with background graphics off. A page may end inside a figure, but not across a drawing that fits on one.
- On a touch screen, the browser's Print gives the set's sheet again until the page is next touched, since a phone may say that it has printed before it has read the page.

## Limits

**What has been tried**

- No maqam musician has checked the essay.
- Stet's pages are experimental, and this one has been tried only in Chromium. Touch and high contrast were simulated, nothing was printed on paper, and no test crashes a browser.

**The music**

- Names have no double or three-quarter signs, and a scale's first note is never respelled. So a scale can repeat or skip a letter, as when a note is slid far, and Hijaz on A♭ begins A♭, A, C.
- Another order of pieces, or other keys, might need fewer setups. The page doesn't search for them.

**Saved work**

- A slide can't be undone.
- If one saved tuning is damaged, none is shown, and a damaged set is shown as empty. There's no warning of either. The text is put aside, as under "set.unread", but the page has no way to get it back.
- A browser that's killed may lose its last minute of tunings and choices. A piece can outlast its tuning in that way, and can't be opened as a tuning again.
- In a browser that can't save, a reload loses the reader's changes.
- If two tabs change the set within a few milliseconds, one change may be lost, with no warning.
- A yes to "Delete the tuning “Yours”?" deletes whichever has that name by then, even one that another tab made after the question.

**Touch and the pointer**

- Once one finger has begun a drag, Chromium lets a second zoom but not scroll, until both have lifted.
- One finger on Figure 5's bead always drags it, and one that goes sideways on another slider drags that, even on a zoomed page.
- Zooming from a slider relies on a style that's Chromium's own, so another browser may refuse it.
- A piece's handle in Figure 7 neither zooms nor scrolls.
- A button in Figure 7 can move from under the pointer, when its press changes the height of Figure 6's list.

**How it looks**

- On a phone, two beads that are 50 cents apart overlap.
- With enlarged text in a narrow window, names in their fallback spots may touch.
- In high contrast, Figures 3, 5 and 6 lose their marks, Figure 5's bead can't be seen, and black keys are only names.
- The figures print dark, as on the screen, so they take a lot of ink.
- On a touch screen in the dark theme, "Print the set" leaves the essay's background light until the next touch.

## The code

These are in site/src, where a module's styles and tests are beside it.

| Where | What it holds |
|-|-|
| rules/ | The music's arithmetic, the placing of labels and their claims are here, with no vars or views. retuning.stet makes Figure 6's list, cautions.stet finds the warnings, and rising.stet puts keys in order. |
| rules/, for Figure 7 | fingering.stet gives a piece its keys, sharing.stet tunes the keys that notes share, and runs.stet cuts the set. setups.stet builds the plan, sounding.stet plays a piece in it, and promises.stet proves what it promises. |
| tuning.stet, settings.stet and evening.stet | These hold the state that figures share: the scale and its start, the keyboard and the tolerance, and the set. bookmark.stet saves a tab's choices. |
| words.stet | This has the wording that several views share. |
| chapters/ | Each chapter has its text and its figure. Figure 7's tests are in chapters/plan/, by subject, and the model pianist is in following.tests. |
| parts/ | These are the drawings and controls. fingers.stet tells every slider what a touch means. |
| sound/ | This has the player, the switch and the synthesizer. |
| test_helpers/ | These are helpers that the page's tests share, and have no tests of their own. |

Tests of the whole page are at the top of site/src, and the scripts are in site/test. After changing a type that's saved, run `stet accept` and commit saved/.

Of Stet's parts, the page uses the look, icons, extra/data_table for the retuning list and the setups, extra/sortable for the set, widgets/dialog to confirm a deletion, and widgets/list_keys for the drawn keyboards. It leaves these:

- widgets/range_slider is for two thumbs, so each bead is the browser's own slider.
- extra/gestures is for a picture that takes all touches and zooms itself, and here the browser does the zooming.
- widgets/tabs switches panels, and these rows of buttons change shared settings.
- extra/data_table isn't used for Figure 7's picture or a piece's eight notes, which are drawings with no rows to sort or select.
