# Reviews

## 2027-01-08, of commit 46850d4

**No bug found.**

### For the owner to decide

README.md names each of these gaps. All were seen in Chromium, on the built site. The worst is first.

1. **Two tabs that save at the same moment lose an entry, and both say that it was entered.** With an empty almanac, I led a crossing in each of two windows and made both meet at the same instant. Each said "Entered in the almanac as Year 1.", and one entry was left, in five tries of five. A reader would seldom time it so well.
2. **A browser that's killed just after a meeting loses that entry.** Killed a second after "Entered in the almanac as Year 1.", it reopened with an empty almanac, and gave out Year 1 again. Killed after 15 seconds, it kept the entry.
3. **A little damage to the saved almanac costs all of it.** With its last five characters cut off, the page says that it couldn't be read, and the next entry is Year 1 again. The old text is copied to "almanac.unread", but the page has no way to get it back. If the almanac is damaged a second time, that copy is overwritten, which README.md didn't say.
4. **Moving the slider to 0 and back gives your magpie's rest to another.** At 9 s, ride No. 1, Horn, which is in the bridge, and press "Give it a rest". Before it has gone, move the slider to 0 and back to 1. Ten seconds later another bird is resting and Horn is still at work. The only sign is that the button is enabled again.

### What was tried

- **The rules, at 30 to 144 frames a second.** There were 2,960 random crossings with leading, the slider, sent birds and crews as uneven as 5 and 14. Of those, 160 had both lovers held close together for up to 13 minutes. Each was then walked again from another figure, mostly with birds sent on the way. At worst, a sent bird went in 6.7 s, a lover waited 0.35 s, and "Let them meet" took 18.4 s. Every retracing had over 38 s to spare. The widest miss of an old footfall was 1.4 paces, and none was over 0.6 unless the other lover was within six paces.
- **The camera, in 4,500 more meetings** on three sizes of screen, with the lovers left alone, told to meet, or led ring to ring. They always met, and were seen within 25 degrees of side on. No bird left the frame, and the camera made no cut.
- **The page.** I pressed "Give it a rest" twice, and just before the bridges joined. I rested 18 birds in the festival and then walked a year again, and removed a year in one tab while another was walking it and asking about it. I let go of a drag outside the sky, pinched two fingers to one point, and tried huge wheel steps and windows from 100 to 3,000 pixels wide. Then came 1,480 random actions through 45 meetings, with no panic.
- **Storage.** It was denied, cut short, and given twelve of the longest entries, thirteen entries, a repeated year and too low a last year. The page took the twelve, and said what was wrong in each other case.
- **The proofs.** In a scratch copy I made six slips at once, and all 114 claims were still proved. The button ended a retracing, time added a bird to those waiting to rest, the slider chose from the other crew on a tie, a save emptied the almanac, "Reset view" let birds leave a close-up, and the picture ignored the camera's framing. README.md now says that those parts aren't proved.

No other browser was tried, and no real phone.
