# Reviews

## 2027-01-08, at 3d489b8

I tried the built page in Chromium, at 340, 390 and 1100 pixels, with a mouse, keys and simulated touch.

- Over 2,000 random steps of sliding, moving, adding, reordering and removing, on both keyboards and at tolerances from 0 to 50. Figure 6's rows, and Figure 7's keys, misses, setups, "Put back" sentences and warnings, always matched a separate model. So did the sheet, at about every tenth step.
- Twelve pieces printed to PDF, including a setup of 38 rows that runs over a page, and the pitches that one piece's Play sounds.
- A double click and a held Enter on Remove, a piece that's dragged while another tab removes one, a playing piece that's removed, and slanting scrolls over a bead and the tolerance.
- Two tabs, leaving and coming back, full, blocked and damaged storage, and a killed browser.

### Bug: a reload can give a tab another tab's choices

- **Input:** On a first visit, open tabs A and B. In B, press "Add to the set", and change nothing else. Its setup has E♭4 up 42 and B♭4 up 44. In A, choose "24 steps" and "Our singer". Reload B.
- **Right answer:** B still has 12 steps, our oud player and those two rows. README.md says that each tab keeps its own scale, tuning, start, keyboard and tolerance, and that every figure reads the same after a reload.
- **What it did:** B came back with 24 steps and our singer. Its setup had no rows, and Figure 6 listed E½♭4 up 12 and B½♭4 up 14. In another run, B took A's scale and tolerance too, and "3 pieces, 3 setups" became "3 pieces, 1 setup". In both runs, none of those five choices had been changed in B since it opened. No piece or tuning is lost.

### For the owner to decide

README.md names the first four, so I don't count them as bugs.

1. **Should the plan end with the keys that are still retuned?** Add Rast, and then Nahawand on paper. The last setup says "Put back E♭4." and "This setup plays only untouched keys." B♭4 stays 44 cents sharp, and nothing says so. The next plan, such as the concert's after a rehearsal, assumes an untouched keyboard, and the sheet doesn't say that.
2. **Should the page say when saved work is damaged?** With one note out of order in the saved set, it says "The set is empty." With one in a saved tuning, no tuning of the reader's is shown. There's no notice of either. The old text is put aside, but the page has no way to get it back.
3. **Should tunings outlast a crash, as the set does?** I slid a note, added that piece, and killed the browser 1.5 seconds later. The piece came back, marked "(as it was)", and its tuning was gone. A piece can't be opened as a tuning again.
4. **Does it matter that two tabs can lose each other's pieces?** When scripts in two tabs each added five at once, seven were kept, with no warning. One reader couldn't click that fast.
5. **Is a chosen start "at home" once it matches a scale's home?** Move Rast up to D4, and choose Bayati + Rast. The page says "its usual home", and "Back home" is disabled. Choose Sikah + Rast, and it stays on D4. But press +1 and −1 in Bayati first, which looks just the same, and Sikah goes to E½♭4 −8¢. README.md has a rule for each, and doesn't say which wins.
6. **Should a yes delete a tuning that was made after the question?** Leave "Delete the tuning “Yours”?" open in one tab. In another, delete "Yours" and slide a new one, which takes the same name. A yes in the first tab deletes the new one.

## 2027-01-08, at e06625d

A second look, at what the review above left out. I tried the built page in Chromium. Touch and high contrast were simulated, and nothing went on paper.

- 3,000 random steps of sliding, choosing, deleting and moving. The cents, misses, steps, beats and intervals in Figures 1 to 5 always matched a separate model. Over 750 more, by keys, mouse and touch, each bead's slider kept its bead's value.
- The pitches of all thirteen Play buttons in Figures 1 to 6, in one slid and moved tuning, and a browser with no sound.
- Reordering the set by keys and by touch, 200 tunings of one scale, and going Back after another tab had changed a tuning.
- Two fingers, a laptop's touch screen, repeated presses, the browser's own Print, and high contrast.

### Bug 1: zooming or scrolling with two fingers can overwrite a saved tuning

- **Input:** On a phone 390 pixels wide, have "Yours" chosen, with Rast's third note at 347. In Figure 2, pinch outward with one finger starting on that bead and going 48 pixels left. Or scroll straight up with two fingers, of which the first lands 5 pixels right of the bead's middle.
- **Right answer:** The page zooms or scrolls, as it does when the fingers land 40 pixels higher, and the note stays at 347. README.md says that scrolling past a slider doesn't move it.
- **What it did:** The page neither zoomed nor scrolled. The pinch put the note at 254, and the scroll put it at 365. "Yours" was changed in place, and still was after a reload. There's no undo.

### Bug 2: on a laptop's touch screen, scrolling past Figure 5 moves the phrase

- **Input:** Use a touch screen on a machine whose main pointer is a mouse or a trackpad. I ran Chromium at 1100 pixels with `--touch-events=enabled --blink-settings=primaryPointerType=4,availablePointerTypes=6`. On a fresh page, put a finger on Figure 5's faint track, about 100 pixels above the bead, and swipe up.
- **Right answer:** The page scrolls and the phrase stays on C4, by the same sentence of README.md. That's what happens when touch is the main pointer.
- **What it did:** The page didn't scroll, and the phrase went to "G4, up 700 cents", where a reload kept it. Figure 6 listed B♭4 and F5 in place of E♭4 and B♭4.

### Bug 3: the browser's own Print leaves the notes out of Figures 3, 5 and 6

- **Input:** On a fresh page, print to PDF with background graphics off, which is the default.
- **Right answer:** The figures show their notes. README.md says that the browser's own Print still prints the essay.
- **What it did:** Figures 3 and 5 had smudged names, but no stripes, notes, nearest keys or gaps, and those three samples in the legend were blank. Figure 6's gauges were empty. Its list was right, in pale gray.

### For the owner to decide

1. **Should the figures work in high contrast?** With forced colors on, Figures 3, 5 and 6 lose the same marks as in bug 3. Figure 5's bead can't be seen, and Figure 2's black keys are only names. The string's beads do show. README.md promises nothing here.
2. **Should Figure 7's buttons stay under the pointer?** On a fresh page at 1100 by 800, scroll until its "+10" is four fifths of the way down the window, and press it. Figure 6's list grows, the button drops 126 pixels, and further presses miss it. README.md promises this only of a drag.
3. **May printing the set turn a dark page light?** On a touch screen in dark mode, "Print the set" turns the essay's background cream, and it stays so until the next touch.
