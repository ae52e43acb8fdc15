# Between the Piano Keys

An interactive essay for pianists who have never met maqam, the Arabic system of melodic modes. It's a letter from a made-up Cairo ensemble, with seven figures:

1. Slide one note between E♭ and E, and see it beat against each key.
2. Build a scale from overlapping note groups, and slide its notes.
3. Play a made-up phrase, and then a piano's version of it.
4. Compare twelve equal steps with twenty-four.
5. Move the phrase to a new starting pitch.
6. Choose a tolerance, and get the list of keys to retune.
7. Line up an evening's pieces, get the fewest setups that play them, and print the plan.

Drag the large beads, or give one the focus and use the arrow keys. Figures 2 to 7 share one scale. The sound switch stays in the window's corner.

    stet run --watch    # serves the page, and needs Node 22.15 or later
    stet test           # some tests need Chromium
    stet test --scripts # also checks the sliders' paint, touch gestures, printing, the real sound and the source's words
    stet prove
    stet release        # writes the site to site/dist, to be served at the top of a site

It's written in Stet, whose pages are experimental. It has no server, and has been tried only in Chromium.

## The rules that it keeps

The proofs are about functions, and say nothing of a call that panics or never ends. That the page gives them the reader's choices, and draws, prints and plays their answers, is only tested, by page tests that read back each figure and the printed sheet.

**Moving a phrase preserves every interval exactly, in whole cents.** It's proved that the moved phrase begins on the chosen pitch, and keeps its rhythm and the distance between every two notes. Moving it back restores it. Figure 5's count of changed intervals is only tested.

**The phrase's notes are the scale's.** It's proved that the phrase has all eight and no others, wherever it's moved, that it begins at home, and that it ends by coming down the whole scale. The rest of the tune's order, and its rhythm, are only tested.

**A note's name stands for its nearest quarter tone, however it's spelled.** That's proved of every name's letter, sign and octave number. It's also proved that a scale's notes take the letters in turn from its first, wherever a sign can spell them that way, and otherwise have their plain spellings, such as E♭ for D♯. Those plain spellings, the cents that each letter and sign stands for, and how a name is written out are only tested, against a model musician. So is that a note has the same name in all figures that show it from the same start, and for a screen reader.

**A keyboard plays each note on its nearest key.** That's proved for both keyboards, and so is that a tie goes to the lower key and the rhythm is kept. It's also proved that twenty-four steps never miss a note by more than twelve do, and that a move by whole semitones changes none of the piano's misses.

**The retuning list has just the notes beyond the tolerance.** It's proved that a note of the phrase is listed exactly when every key is further from it than the tolerance, that nothing else is listed, and that each comes once, from low to high.

**Whoever follows the list can play the phrase within the tolerance.** These are proved:

- Each row names a key that the keyboard has. No key is listed twice, or taken from a note that needed no retuning.
- Each listed note gets its nearest key, or the nearest spare one if another note is using that. Listed notes then trade those keys only if they'd be out of order.
- Of two listed notes, the higher is on the higher key. A spare key may still pass a note that isn't listed, and be turned any distance.
- "Play after retuning" has only pitches that the retuned keyboard can sound. Listed notes are exact, the rest are on their nearest keys, and none is further out than the tolerance.
- A key is reported as shared exactly when two different notes fall on it. A scale never puts three on one.

**Figure 6 warns of a key exactly when it's turned more than 100 cents or will sound out of order.** That's proved of each row, and so is that the warning names just the keys that it passes, from low to high. Only keys that the phrase plays without retuning count. It's also proved that no two of the phrase's keys can sound out of order without a warning.

The wording of the rows and the warnings, and the order of the sentences, are only tested, by a model pianist who turns keys as the printed rows say, in 37 tunings. It's also only tested that no example tuning needs a piano key turned by a whole semitone, or played out of order, at any start and tolerance.

**Whoever begins with an untouched keyboard and follows Figure 7's setups in turn plays every note of every piece within the tolerance.** That's proved, for a pianist who does only what the rows and "Put back" say. So are these:

- Each note is on the key that Figure 6's list gives it, or else on its nearest.
- The setups take all the pieces in turn, and a piece begins a new one only if it can't join the latest. The new setup names just the keys that would have had to cover more than twice the tolerance.
- A setup has rows for just the keys that would miss a note by more than the tolerance if untouched, from low to high. Each is tuned halfway between its lowest and highest notes.
- A setup puts back just the keys that it plays without a row, and that had a row when they were last played, from low to high.
- A row's warnings say whether it's turned more than 100 cents, and which keys it passes. That it's compared with every key that the setup plays is only tested.
- Play sounds each note at its key's pitch in the setup, and the worst miss is the largest of the eight.

The wording, the picture, and the printed frequencies and cents of each turn, miss and "would have to cover" are only tested: by worked examples, and by a model pianist who follows the setups on the page.

**No fewer setups could do that, with the pieces in that order and on those keys.** That's proved against any other plan, whatever pitches it gives the keys. A different order, or other keys, might need fewer setups, and the page doesn't search for them.

**No setup asks the pianist to put back a key that none of its pieces plays.** That's proved. So is that waiting adds no work: an evening never has more keys to put back than if each were put back at the first setup with no row for it.

**Whoever follows a plan to its end has an untouched keyboard again.** It's proved that the keys to put back after the last piece are exactly those that are then off their own pitches, once each and from low to high. That the figure and the sheet name those keys is only tested.

**A piece stays in the set, with the pitches that it was added with, until the reader removes it.** It's proved that adding and moving lose or change no piece, that a move leaves the others in order, that a removal takes only the piece that it names, and that a set never has more than twelve. The compiler checks that only a piece's row calls for a removal. That the page adds the piece that's showing, the mark "(as it was)" and all of the saving are only tested, in one tab and two. The set is kept in the storage that Stet restores after a crash, though no test here crashes a browser. If two tabs change it within a few milliseconds, one change may be lost. If its saved text is damaged, the set is shown as empty, with no warning, and that text is put aside under "set.unread".

**Twelve pieces can be read from 340 to 1280 pixels wide, and the printed sheet has only the plan, dark on white.** These are only tested, in Chromium, with its print styles and not on paper.

**The browser's own Print gives every figure its marks and text, even with background graphics off.** This is only tested, by site/test/print.mjs, which reads back Chromium's PDF in both themes, with one piece in the set. The figures print dark, as on the screen, so they take a lot of ink. A page may end inside a figure, but not across a drawing that fits on one.

**A reload never changes a tab's scale, tuning, start, keyboard or tolerance.** This is only tested, with tabs that are opened, used and reloaded at random. It needs a browser that can save.

**The reader's tunings are kept until they delete one.** It's proved that keeping or deleting a tuning changes no other, that a scale's list of them leaves none out, and that a deletion comes only after a yes. It's only tested that the page keeps the tuning that's showing, and deletes the one that it asked about. So is all of the saving: after random steps, in one tab or two, every figure reads the same after a reload and every tuning is in its row. If the browser can't save, the page says so and goes on working. If one saved tuning is damaged, none is shown, with no warning. A browser that's killed may lose its last minute.

**No example tuning is marked as the only correct one.** This is only tested. All twenty scales have three different examples, each with room for its six inner notes to slide both ways. For each of those, and a tuning of the reader's own in each scale, every row of tunings is titled as examples, only the reader's choice is marked, and the page has no word from site/src/verdicts.txt, such as "correct" or "authentic". site/test/sources.mjs searches the source for the same words, which covers text that no test brings up. A verdict in other words would get past both.

**Every figure works with the sound off.** This is only tested: a tour of every figure and Play button shows the same with the sound on and off.

**With the sound off, nothing is heard.** It's proved that the switch keeps the choice that it's given, that each tone goes to the speaker exactly when the switch is on and the browser has sound, and that turning it off asks for silence. The compiler checks that nothing else asks the speaker for a tone, that only the sound bar calls the switch, and that only the synthesizer uses the browser's media. These proofs rest on Stet's experimental model of a page's state. Both ends are only tested: that the checkbox passes on the reader's choice, that no figure has an audio or video element, and, by a recording in site/test/sound.mjs, that it really falls silent.

**No slider draws outside its figure or over another control.** This is only tested, by site/test/sliders.mjs, which compares pictures of the page with and without each slider, at both its ends and at three widths. It also checks that the tolerance's track runs from 0 to 50, and that its handle and focus ring are whole. It doesn't count a neighboring bead as another control, since on a phone two that are 50 cents apart overlap.

**Scrolling or zooming never changes a note, a tuning, the start or the tolerance.** Once a second finger is down, no slider moves until all have lifted, and what one finger had already dragged stays. Nor does a finger move a slider by landing on it to stop a gliding page. This is only tested, by site/test/one_finger.mjs and two_fingers.mjs, which make gestures from every slider on Chromium's simulated phone and laptop, and not on a real device.

The page zooms and scrolls from a slider as it does elsewhere, with these limits. Once one finger has begun a drag, Chromium lets a second zoom but not scroll, until both have lifted. One finger on Figure 5's bead always drags it, and one that goes sideways on another slider drags that, even on a zoomed page. Zooming from a slider relies on a style that's Chromium's own, so another browser may refuse it. A piece's handle in Figure 7 neither zooms nor scrolls.

**A press takes the nearest bead, and a string stays where it is in the window throughout a drag.** This is only tested, with Chromium's pointer and its simulated touch screen.

**In Figures 2 and 4, every note's name, cents and miss can be read, wherever it's slid.** It's proved that labels of given widths come out in order with none over another, that they stay inside their row if together they fit it, and that none moves if all have room. The widths are estimates, so that the real text fits is only tested: Chromium measures it for generated and extreme tunings, in windows from 340 to 1280 pixels wide. The lines that join a label to its bead are only tested too.

**In Figures 3 and 5, each of the eight notes is named, and no name prints over another or over a bar.** A name's usual spot is over its bar, and each note has a fallback spot on the phrase's last descent. Given those spots and the names' sizes, it's proved that every note is named, and that a name in its usual spot overlaps no bar and no other name. The proof uses the code's own checks for overlap and for room, so it's only tested that those are right, and that a name with room stays over its bar. That every note has a clear fallback spot is only tested too, in 8,000 random cases. The sizes are estimates, so Chromium also measures the real text, from 340 to 1280 pixels wide. With enlarged text in a narrow window, names in their fallback spots may touch.

It's also proved that a scale's notes stay in order however they're slid, and that a note goes where it's put or stops 50 cents short of its neighbor. That an example's notes are in order is checked each time its scale is built, and tested for all sixty. Homes, frequencies and the chaining of the groups' tunings are only tested. The tests check the pitches that the synthesizer is asked for, and measure the one that it makes for a single key.

## Where the brief was silent

- A note that's exactly halfway between two keys goes to the lower one. A note that's exactly at the tolerance isn't listed.
- When two notes fall on one key and either is listed, the list lends one a spare key: the nearest that no other note needs, or the lower of two. A note that's within the tolerance keeps the shared key, and the listed notes take their keys from low to high. If both are within it, they go on sharing. A row is marked "spare" whenever its key isn't its note's nearest.
- The pianist's instrument tunes each key by itself, so a row leaves that key's other octaves alone.
- Home and its octave stay 1200 cents apart, and move only with the whole phrase, which can start from G3 to G4. They're two keys, so each gets its own row in the list. The other notes stop 50 cents short of their neighbors.
- Crowded labels move sideways, and a bead never does. A line leads from each name to its bead, and a miss that moves takes the middle of its thread along. Figure 2's group names move too, and keep their outlines' colors.
- In Figures 3 and 5, a name is centered over its bar if there's room, and otherwise left out. If that would leave a note unnamed, its name goes over or under its bar on the last descent, with a short line to the bar. Names keep clear of Figure 5's bead too. The dashed outline of where the phrase began doesn't count as a bar, and a name is drawn on top of it.
- Sliding one of an example's notes adds a tuning to that scale's row: "Yours", then "Yours 2". Sliding one of the reader's own changes it in place, and Figure 2 can delete it. If a drag changes the height of anything above its string, as when the row needs another line, the page scrolls by as much.
- The browser keeps those tunings, for all its tabs. Each tab keeps its own scale, tuning, start, keyboard and tolerance, even if it has never changed one. A new tab begins with the choices of the tab that last changed one, so merely opening or reloading a tab doesn't count. Figure 1's note and the sound switch start afresh.
- A scale's usual home is its lower jins's: C4 for Rast and Nahawand, D4 for Bayati and Hijaz, and Rast's third note for Sikah. But Ushaq Masri's is D4, and Iraq's is an octave below Rast's seventh note. A saved tuning keeps the home that it was made on, and if no example of its scale begins there, Figure 5 says "its home" without "usual".
- A chosen start outlasts a change of scale. A phrase that's at home follows each scale's usual home. A chosen start that merely matches a scale's home stays chosen, until the reader moves the phrase onto that home, though the page calls it home meanwhile.
- Each quarter tone has one plain spelling, which keys, Figure 1 and a scale's first note use: C♯, E♭, F♯, A♭ and B♭ for the black keys. The scale's other notes are due the letters that follow, in turn. A note takes its due letter if that spells its quarter tone, alone or with ♭, ½♭, ½♯ or ♯, and otherwise has its plain spelling. An octave's number follows the letter, so C♭4 sounds as B3.
- That rule has limits. It has no double or three-quarter signs, and never respells the first note, so some scales still repeat or skip a letter: Hijaz on A♭ begins A♭, A, C. So can a note that's slid far. A note and its key may have different names, as when G♯ is played on A♭4.
- The oud player's and the singer's tunings are invented, and the page says so. No maqam musician has checked the essay.

## The evening's set

- A set holds up to twelve pieces, each of which is a scale, a tuning and a start. It's marked "(as it was)" while its scale has no tuning with that name and those intervals. The browser keeps the set for all its tabs, and each tab plans it for its own keyboard and tolerance.
- Each note is played on the key that Figure 6 gives it for its piece alone. A piece joins the latest setup unless some key's notes would then span more than twice the tolerance.
- A setup has a row for each key that plays a note beyond the tolerance from its untouched pitch. The key is tuned halfway between its lowest and highest notes, or to the lower of two whole cents. Its turn is counted from the untouched pitch, and not from the setup before.
- A setup puts back the keys that it plays without a row, if they're still retuned. A key that it doesn't play is left as it is, so it's put back by the next setup that plays it, unless that one has a row for it.
- "Begin with an untouched keyboard." comes before the first setup. After the last comes a sentence such as "After the last piece, put back B♭4.", or else "After the last piece, the keyboard is untouched." These belong to no setup, and an empty set has none of them.
- A setup with no rows says "This setup plays only untouched keys.", after any that it puts back.
- Each row gets Figure 6's "this far" and "will sound" warnings, against every other key that the setup plays, as the setup tunes it. Two keys that are tuned to the very same pitch get no warning, since neither sounds higher.
- Under each note are its key, and how far the note is above or below that key as it's set up. The picture has only the keys that are played, with the highest on top, and a cross between two setups for each key that parted them.
- A piece is removed without a question, and stops if it was playing. One that's moved plays on, in its new setup.
- "Print the set" prints only the keyboard, the tolerance, the pieces and the setups, with those two sentences. The browser's own Print still prints the essay. On a touch screen it gives the sheet again until the page is next touched, since a phone may say that it has printed before it has read the page.

## Other limits

- The page has no way to get back a damaged set or tuning that was put aside.
- A piece can outlast a crash that loses its tuning, and can't be opened as a tuning again.
- A yes to "Delete the tuning “Yours”?" deletes whichever has that name by then, even one that another tab made after the question.
- In high contrast, Figures 3, 5 and 6 lose their marks, Figure 5's bead can't be seen, and black keys are only names.
- A button in Figure 7 can move from under the pointer, when its press changes the height of Figure 6's list. Only a drag is kept in place.
- On a touch screen in the dark theme, "Print the set" leaves the essay's background light until the next touch.

## The code

In site/src, rules/ has the music's arithmetic, the placing of labels and their claims, with no vars or views. rules/promises.stet has the proofs of what a plan promises. tuning.stet has the state that the figures share, bookmark.stet saves the reader's choices, evening.stet saves the set, chapters/ has the text and figures, parts/ has the drawings and controls, of which fingers.stet tells every slider what a touch means, and sound/ has the player and the synthesizer. After changing a type that's saved, run `stet accept` and commit saved/.

Of Stet's parts, it uses the look, icons, extra/data_table for the retuning list and the setups, extra/sortable for the set, widgets/dialog to confirm a deletion, and widgets/list_keys for the drawn keyboards. It leaves widgets/range_slider, which is for two thumbs, so each bead is the browser's own slider. It leaves extra/gestures, which is for a picture that takes all touches and zooms itself, since here the browser does the zooming. It leaves widgets/tabs, since the rows of buttons change shared settings and don't switch panels. Figure 7's picture and a piece's eight notes are drawings with no rows to sort or select, so they aren't data tables.
