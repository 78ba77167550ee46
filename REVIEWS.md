# Reviews

## 2027-01-08, of commit 46850d4

**No bug found.**

### For the owner to decide

README.md names each of these gaps. All were seen in Chromium, on the built site. The worst is first.

1. **Two tabs that save at the same moment lose an entry, and both say that it was entered.** With an empty almanac, I led a crossing in each of two windows and made both meet at the same instant. Each said "Entered in the almanac as Year 1.", and one entry was left, in five tries of five. A reader would seldom time it so well.
2. **A browser that's killed just after a meeting loses that entry.** Killed a second after "Entered in the almanac as Year 1.", it reopened with an empty almanac, and gave out Year 1 again. Killed after 15 seconds, it kept the entry.
3. **A little damage to the saved almanac costs all of it.** With its last five characters cut off, the page says that it couldn't be read, and the next entry is Year 1 again. The old text is copied to "almanac.unread", but the page has no way to get it back. If the almanac is damaged a second time, that copy is overwritten, which README.md didn't say.
4. **Moving the slider to 0 and back gives your magpie's rest to another.** At 9 s, ride No. 1, Horn, which is in the bridge, and press "Give it a rest". Before it has gone, move the slider to 0 and back to 1. Ten seconds later another bird is resting and Horn is still at work. The only sign is that the button is enabled again.

### What was tried

- **The rules, at 30 to 144 frames a second.** There were 2,960 random crossings with leading, the slider, sent birds and crews as uneven as 5 and 14. Of those, 160 had both lovers held close together for up to 13 minutes. Each was then walked again from another figure, mostly with birds sent on the way. At worst, a sent bird went in 6.7 s, a lover waited 0.35 s, and "Let them meet" took 18.4 s. Every retracing had over 38 s to spare. The widest miss of an old footfall was 1.4 paces, and none was over 0.6 unless the other lover was within six paces.
- **The camera, in 4,500 more meetings** on three sizes of screen, with the lovers left alone, told to meet, or led ring to ring. They always met, and were seen within 25 degrees of side on. No bird left the frame, and the camera made no cut.
- **The page.** I pressed "Give it a rest" twice, and just before the bridges joined. I rested 18 birds in the festival and then walked a year again, and removed a year in one tab while another was walking it and asking about it. I let go of a drag outside the sky, pinched two fingers to one point, and tried huge wheel steps and windows from 100 to 3,000 pixels wide. Then came 1,480 random actions through 45 meetings, with no panic.
- **Storage.** It was denied, cut short, and given twelve of the longest entries, thirteen entries, a repeated year and too low a last year. The page took the twelve, and said what was wrong in each other case.
- **The proofs.** In a scratch copy I made six slips at once, and all 114 claims were still proved. The button ended a retracing, time added a bird to those waiting to rest, the slider chose from the other crew on a tie, a save emptied the almanac, "Reset view" let birds leave a close-up, and the picture ignored the camera's framing. README.md now says that those parts aren't proved.

No other browser was tried, and no real phone.

## 2027-01-08, a second review, of commit 049a0d1

**Two small bugs,** both seen in Chromium on the built site. The four gaps above still stand.

### Bugs

**1. A retracing can skip a tight loop of the old route, with the other lover far away.**

- Input: start with an empty almanac, and reload before each step. Times are from the start of the figure, at 60 frames a second. To "lead" is to press W and then Up, just before the button.
  1. At 6 s, lead and press "Let them meet". That's Year 1, of 46 steps.
  2. At 2 s, lead and press "Walk it again" on Year 1. Press it again at 8 s. They meet, and that's Year 2, of 84 steps. Her route in it has two tight loops at her bank.
  3. At 11 s, lead and press "Walk it again" on Year 2. The leading is only there so that the steps are saved, as Year 3, and can be compared.
- Right answer: she walks both loops. README.md says that, leaving out five at each end, the lovers "step within a pace of every kept footfall, in order, except where they swerve to avoid each other". The almanac's ticket added "loops and climbs included".
- What it did: she walks one loop and goes on. Taken in order, the 20th and 21st of her 42 footfalls, at (−14.86, 0, −0.22) and (−15.15, 0, 0.58), are missed by 1.54 and 1.36 paces. He's over 16 paces away.
- How often: 66 of 11,466 runs like this one, with other times and two to four presses in step 2, missed a footfall. It can also happen with one press in each visit, when each year is a retracing of the last. I saw it only for entries that contain a retracing.

**2. A crossing that couldn't be saved isn't entered when the room is made in another tab.**

- Input: have one entry, of 46 steps, and fill the rest of the site's storage. Lead another crossing of 46 steps to its meeting, so that the margin says that it couldn't be saved. During that festival, remove the old entry in a second tab.
- Right answer: the crossing is entered. README.md says that every tab shares the almanac, and that if "the browser won't save, the margin says so, and removing an entry during that festival enters this one". The same removal in the first tab does enter it. A removal in another tab also works when the trouble is that twelve are entered.
- What it did: the first tab shows an empty almanac, and still says "The browser's storage is full or shut" ten seconds later. There's no entry left to remove and no other way to try again, so the reader loses both the old entry and the new crossing.

### For the owner to decide

1. **Doing what question 7.2 says doesn't always answer it.** In a copy of the pointer's code and the rules, I took a ring and held it still, five to eight paces above its walker's feet as the picture shows them. In 165 of 980 tries it was unanswered after a minute. In 52 of those the pointer was taken to be on a cluster. In the others it was taken for a place too little above the ring to climb to.
2. **Holding P or W down switches it on and off with each repeat of the key,** so a long press may leave the figure as it was.

### What else was tried

- **Other frame rates, and a moving pointer.** There were 4,800 crossings at 4, 60, 240 and 500 frames a second, and with uneven frames. The lure moved on every frame: waving, chasing the other lover or their ring, or staying over its own bridge. Four retracings followed each, every one of the crossing before it. They always met. At worst a lover waited 0.57 s, "Let them meet" took 14.5 s, and a retracing had 33 s to spare.
- **Labels and rides, on ten sizes of sky,** including phones on their sides. In 15,000 paused views no settled label was under a star or outside the picture. In some 1,700 rides, with zooming, turning, resting and meeting, the bird stayed near the middle.
- **Layout.** I looked at dark mode, and at phones both ways up. In 15 sizes of window, the buttons, the slider and the sky kept their places through a ride of 35 s.
- **Input.** I tried Caps Lock, Ctrl with a shortcut, an AZERTY 0, Escape in the dialog during a ride, keys in the list and the slider, a second mouse button during a drag, and a shaky click on a ring.
- **The tab's life.** I went Back with and without the browser's page cache, changed the almanac while a tab was cached or frozen, cleared the storage during a retracing, and printed. An hour of the figure's time left the heap at 9 MB. Frames were little slower with twelve of the longest entries, or with both lovers led about in one place.

The runs by the thousand used a native build of the same source files. No other browser was tried, and no real phone or screen reader.
