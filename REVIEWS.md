# Reviews

## 2027-01-08, at 3d489b8

I tried the built page in Chromium, at 340, 390 and 1100 pixels, with a mouse, keys and simulated touch.

- Over 2,000 random steps of sliding, moving, adding, reordering and removing, on both keyboards and at tolerances from 0 to 50. Figure 6's rows, and Figure 7's keys, misses, setups, "Put back" sentences and warnings, always matched a separate model. So did the sheet, at about every tenth step.
- Twelve pieces printed to PDF, including a setup of 38 rows that runs over a page, and the pitches that one piece's Play sounds.
- A double click and a held Enter on Remove, a piece that's dragged while another tab removes one, a playing piece that's removed, and slanting scrolls over a bead and the tolerance.
- Two tabs, leaving and coming back, full, blocked and damaged storage, and a killed browser.

### Bug: a reload can give a tab another tab's choices

- **Input:** On a first visit, open tabs A and B. In B, press "Add to the set", and change nothing else. Its setup has E♭4 up 42 and B♭4 up 44. In A, choose "24 steps" and "Our singer". Reload B.
- **Right answer:** B still has 12 steps, our oud player and those two rows. README.md says that each tab keeps its own scale, tuning, start, keyboard and tolerance, and that every figure reads the same after a reload.
- **What it did:** B came back with 24 steps and our singer. Its setup had no rows, and Figure 6 listed E½♭4 up 12 and B½♭4 up 14. In another run, B took A's scale and tolerance too, and "3 pieces, 3 setups" became "3 pieces, 1 setup". In both runs, none of those five choices had been changed in B since it opened. No piece or tuning is lost.

### For the owner to decide

README.md names the first four, so I don't count them as bugs.

1. **Should the plan end with the keys that are still retuned?** Add Rast, and then Nahawand on paper. The last setup says "Put back E♭4." and "This setup plays only untouched keys." B♭4 stays 44 cents sharp, and nothing says so. The next plan, such as the concert's after a rehearsal, assumes an untouched keyboard, and the sheet doesn't say that.
2. **Should the page say when saved work is damaged?** With one note out of order in the saved set, it says "The set is empty." With one in a saved tuning, no tuning of the reader's is shown. There's no notice of either. The old text is put aside, but the page has no way to get it back.
3. **Should tunings outlast a crash, as the set does?** I slid a note, added that piece, and killed the browser 1.5 seconds later. The piece came back, marked "(as it was)", and its tuning was gone. A piece can't be opened as a tuning again.
4. **Does it matter that two tabs can lose each other's pieces?** When scripts in two tabs each added five at once, seven were kept, with no warning. One reader couldn't click that fast.
5. **Is a chosen start "at home" once it matches a scale's home?** Move Rast up to D4, and choose Bayati + Rast. The page says "its usual home", and "Back home" is disabled. Choose Sikah + Rast, and it stays on D4. But press +1 and −1 in Bayati first, which looks just the same, and Sikah goes to E½♭4 −8¢. README.md has a rule for each, and doesn't say which wins.
6. **Should a yes delete a tuning that was made after the question?** Leave "Delete the tuning “Yours”?" open in one tab. In another, delete "Yours" and slide a new one, which takes the same name. A yes in the first tab deletes the new one.
