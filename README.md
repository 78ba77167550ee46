# Not Quite Enough Magpies

Figure 7 of a textbook shows that 28 magpies can't bridge 30 paces of the Milky Way. The Weaver Girl and the Cowherd step out anyway. Each bird that's been trodden on drops away, races underneath and becomes the next step, until the lovers meet and the caption has to print a correction.

It's a web page that draws on a 2D canvas, written in Stet. Stet's pages are experimental, and this one has only been tried in Chromium.

    stet run --watch    # serves it, and shows each change that you save
    stet test           # runs the tests, which need Node 22.15 or later, and Chromium
    stet prove          # proves the claims
    stet release        # writes the site to site/dist

## How to use it

- **Turn the sky** by dragging it, and zoom with the wheel or a pinch. Shift and an arrow zooms toward that side. Unless you've zoomed in, the picture shrinks for as long as a magpie would otherwise be out of it.
- **Lead a lover** by dragging them, or the ring at the end of their bridge. Hold it overhead for a spiral, on a star cluster to go round that, or on the other ring to meet. Or choose a lover in the margin, and then press anywhere or use the arrow keys, which hold on until you let the lover go. Nobody climbs over ten paces, so pointing at the very top of the picture leads away toward the far rim.
- **Overhead** is from four to twelve paces straight above the walker's feet, and up to two to either side, as the picture shows them when you put the pointer there. The bridge then climbs a spiral round that place, to the pointer's height, or to three paces above its own end if that's higher. That patch of sky stays overhead until the pointer leaves it, though the walker moves on. A cluster or the other ring under the pointer wins, and nothing is overhead if you're looking down or up at over 55 degrees.
- **Send birds to rest** with the slider. They perch on the Dipper, and the others whirl faster.
- **Ride a magpie** by clicking it, or picking its name.
- **Give it a rest** sends the magpie that you're riding to the Dipper, and puts the slider up by one at once. A bird that's in a bridge is trodden on once more first, and so is a racer if the one behind couldn't take its turn in time. It still goes if you hop off, and waits for Play if the figure is paused. It isn't leading. The button is disabled for a bird that's resting or sent, and from when the bridges join until the lovers set off again.
- **Let them meet,** or leave them alone and they will. If one bridge comes down on top of the other, they go round again. Unless you've moved the view or are riding, the camera glides round to show them side by side, and back. It comes closer too, if no bird is far off. Meeting wakes the resting birds. You can then part them for another crossing.
- **The shortfall's label** points halfway between the last birds of the two bridges. From when they join until the lovers set off again, it's struck out and has no line.
- **The questions** are answered by doing what they say.
- **The almanac** enters a crossing when the lovers meet, if you led either of them since they last set off. It has room for twelve. If it's full, or the browser won't save, the margin says so, and the crossing waits until they part. Removing an entry meanwhile, in any tab, enters it at once, and so does another tab's clearing of the site's other data. If the browser still refuses, the notice stays.
- **Show** draws an entry's routes dashed in the sky, until it's pressed again. One entry shows at a time.
- **Walk it again** shows the entry, and has the lovers retrace it. It lets go of a lover that you'd chosen, so that dragging and the arrow keys turn the sky. In a festival it parts them first. Once they're walking, leading or "Let them meet" ends it, and removing the entry does so at any time, in any tab. Retracing isn't leading, so by itself it earns no entry and answers none of questions 7.1 to 7.4. If you'd already led them in that crossing, it's still entered.

Keys lists the shortcuts. The arrows and the zoom keys repeat while they're held, and the others act once for each press. If your device asks for less motion, the figure starts paused. On a narrow screen the caption goes above the figure, so that the sky and the controls are in view together.

Only the almanac is saved, in the browser, and every tab shares it. It lists just what has been saved, so an entry or a removal that the browser refuses doesn't happen. If what's saved can't be read, the page says so, and the next entry starts a new almanac at Year 1. The old text is first copied to the key "almanac.unread", in place of any earlier copy.

## The rules that it keeps

The proofs are about the figure's workings: where the birds, the lovers and the camera are, and what's in the almanac. Unless a line below says otherwise, it's only tested that each control asks them for the right thing and no more, and that the picture shows what they say. A tick is one update of the figure, and lasts a 50th of a second at most.

**The lovers never pass through each other, and can always be brought to meet.** Where they would collide, or only just miss, the bridges swerve, so that they go round each other or meet properly.
- Proved: whenever the points where they stand differ by under four paces in height, they're at least 0.8 paces apart on the level. That holds because it's checked on every tick, and a lover who would come closer stands still. Sleeves and baskets can still brush.
- Only tested: that the swerving keeps their way clear, so that nobody stands for over a second, and they don't block each other for good; that they meet within 25 seconds of "Let them meet"; that lovers who were never led lose no time by it; and that leading one ring to the other makes them meet.

**An entry never changes, and goes only when you remove it.** Years count entries from 1, and no number is used twice. An entry keeps as much of each route as the route remembered, to a hundredth of a pace.
- Proved: an almanac has at most twelve entries, newest first, each with its own number. Entering adds one with the next number, and is refused only if it's full. Removing takes out just that year. Neither changes another entry or brings back an old number.
- Proved: the page asks the almanac to remove a year only after you've answered yes to a question.
- Only tested: that saving loses and changes no other entry, through reloads, other tabs and a full store; that the question names the year that goes; that an entry has the crossing's routes and steps; and that just the led crossings are entered, once each, including one that waits for room in a hidden tab.
- Not guaranteed: a browser has no lock on this storage, so if two tabs save within a few hundredths of a second, one change can be lost. A browser that's killed can lose its last minute of saves. If any part of the saved almanac can't be read, none of it is listed. In each case a year's number can be given out again.

**A retracing follows the old routes, and keeps every rule of walking.** Leaving out five at each end, the lovers step within a pace of every kept footfall, in order, except where they swerve to avoid each other. That goes for every entry, including one that contains a retracing. They meet only once both have finished, within five paces of the old place. That takes at most a minute, plus half a second for each footfall of the longer route.
- Proved: what's proved above and below about distance, footfalls and journeys holds during a retracing too. Nobody is being led during one, leading ends it, and neither starting it nor time passing counts as leading. While it lasts, the bridges join only when both are marked as finished, and within five paces of the place where it's set to end.
- Proved: until it swerves, a bridge counts a footfall as done only when the distance to it, plus what it's told is the way to its next plank, is under a pace.
- Only tested: that the plank then lands there and is trodden on, so that the routes are followed, tight loops included; that the same holds once a swerve is over; that the routes are marked as finished only at their ends; that the place is the entry's; the time that it takes; that nobody waits over a second; and that the questions stay unanswered.
- A lover who has fallen ten seconds behind, on a long route, makes up time by cutting corners. That can shorten a very tight loop, though still within the pace.

**Holding a ring overhead answers question 7.2** within 30 seconds, unless a cluster or the other ring comes under the pointer, the bridges meet first, or the ring is over seven paces up already, and has too little sky left to climb.
- Only tested, at drawn times, heights and angles of view, on two sizes of sky.

**A label that has settled is clear of the clusters and the Dipper's stars,** unless you've zoomed in or are riding.
- Only tested, with each label's width judged from the number of its letters. Birds and lovers can still pass in front of one.

**The meeting is seen from the side,** unless you've moved the view or are riding. If a bank would be behind the lovers, the camera looks past it, so long as that takes a slant of no more than 25 degrees.
- Only tested: that within two seconds of meeting, the level line between the lovers is within 30 degrees of straight across the picture, however many birds rest, that the camera goes there and back with no cut, and that the untouched meeting is seen against river or paper.

**Every footfall lands on a bird.**
- Proved: from the first step off the bank, a lover always has one foot exactly on a bird of their own bridge. The other is exactly on the next bird for the last 15% of each stride, and for as long as they wait after it. The birds of a bridge hold still. A step is put off for want of a bird only when the next one hasn't landed.
- Only tested: that a shoe is drawn there, on the back of a bird that's the right way up; that a foot goes from bird to bird in an arc, without jumping; that the next bird is about a pace away; and that the lovers keep walking, and never wait over a second for a bird.

**Each magpie makes its whole journey visibly, and you can ride along with it.** It may pass behind things, and may leave a view that you've zoomed in or are riding in.
- Proved: there are always 28 birds, each with a place and exactly one job. In no tick does one move faster than 30 paces a second along any axis, and the page's orders to lead, rest, give a rest, pause, meet, part and retrace move none by themselves.
- Proved: running the figure on for a frame of up to a second moves no bird over 0.61 paces along any axis for each 50th of a second or part of one, and changes nothing while it's paused. Only tested: that nothing else in a frame starts the story again.
- Proved: halfway through a lap, the curve that a bird is asked to fly is over three paces below the highest of the four points that shape it. Only tested: that every finished lap really goes over two paces under the whole bridge.
- Proved: in a view that's no closer than the opening one, the middle of every bird in front of the camera is inside the frame. That holds in the meeting's close-up too, unless the camera is making allowance for a close view of your own. The proof assumes that the camera's numbers are of ordinary size.
- Only tested: that those numbers are ordinary; that only zooming in or riding earns that allowance, and it's over two seconds after you stop; that no bird is behind the camera; that wings and tails fit too; and that the picture stays large enough to see.
- Proved: zooming changes how close you've asked to be by just the amount of the zoom, within the limits of 0.7 and 6, and neither turning nor waiting changes it. Only tested: that resizing the window doesn't make a view close.
- Only tested: that the birds do fly, that each is drawn at full size, that each can be picked, that a ridden bird stays near the middle of the picture, and that no button or text of the page lies over the sky.

**A bridge reads as a walkway.** A bird that has landed holds its wings flat and shows them ochre, with a pale edge. The racers are dark, flap, trail speed lines, and swing out to either side as they pass below.
- Only tested: those inks, lines and lanes. How well they read was judged by eye.

**A perched bird reads as a magpie** from any side, with a head, a plump body, a long tail, and a white shoulder and belly. Seen along the Dipper, its neighbors can hide it.
- Only tested: that it's broad, and shows black and bright white, from drawn angles and on a ride. The likeness was judged by eye.

**The flock always keeps enough birds at work to carry both walkers.**
- Proved: each walker always has at least five birds at work, of which at least two are in the bridge. No bird is taken out of a bridge to rest. When the slider calls for another bird, one can go so long as each walker has over two in the air, until 18 are resting.
- Only tested: that five can keep up with a walker, that birds go off duty or come back on within ten seconds of being told to, and that those left at work then fly faster.

**The magpie that you send is the one that rests,** within ten seconds. A reader who sends none sees the same crossings as if there were no such button. The ticket left these cases open:
- If its crew, the birds that carry one walker, would be left with under five, a bird from the other crew flies over to take its place. Otherwise only its own crew whirls faster, and the tally's lap is the average of the two.
- If the slider is already at 18, it stays there, and the bird that has rested longest goes back to work. No more than 18 can be waiting to go, so the button is disabled for a nineteenth.
- If you lower the slider before the bird has gone, resting birds are called back first, all in a moment. It's kept at work only if the slider leaves it no room, as at 0, or if the lovers meet first.

How that's checked:
- Proved: sending a bird adds just that one to those waiting to go, raises the slider by one, up to 18, and changes nothing else in the crossing. It's refused only for a bird that's resting or already waiting, for a nineteenth, or from when the bridges join until the lovers set off again. The button moves no bird, and doesn't pause or unpause the figure.
- Proved: as time passes, a waiting bird stays waiting until it rests or the lovers meet. The rule that picks who rests picks only waiting birds, unless the slider asks for more than are resting or waiting. What's proved above about crews, footfalls and journeys holds with sent birds too.
- Proved: while no bird is waiting, time makes none wait, and the slider sends birds off and calls them back one at a time, as it did before there was a button.
- Only tested: the ten seconds; that the button sends the ridden bird, does nothing more, and is disabled when it should be; that nothing else sends a bird to rest, or adds one to those that are waiting; who stands in, and that the other resting birds keep their seats.
- Only tested, on two recorded crossings: that a reader who sends none sees the same crossings, with the same birds picked by the slider.

**A route remembers its last 1,500 footfalls,** which is about twelve minutes of walking.
- Proved: a route never has more. Each step adds its footfall, and drops nothing but the oldest one of a full route.
- Only tested: that parting starts new routes, and that the festival flies the whole of both.

Everything else is only tested, including that lovers who have met stand about one to three paces apart, and the caption, the labels, the questions and the controls. High-contrast themes were only checked by eye. Indexes and `require` lines that the compiler can't prove are checked at run time, and nothing proves that the page never panics.

## The code

It's all in site/src.

- rules/ has no vars or views. roster.stet and flock.stet are the proved core: only they can change a bird's job or move it. The choreography in the other files can only ask them to. crossing.stet runs the story, forecast.stet looks ahead for collisions, and retracing.stet follows old routes. almanac.stet is what's saved, so run `stet accept` after changing its types.
- picture/ turns a crossing into shaded triangles, and has the camera, the labels and the pointer's geometry.
- The files at the top have the page's state and views, starting from app.stet. Only shelf.stet touches the browser's storage.

Of Stet's own parts, it uses the starter's look, extra/gestures, and the widgets dialog and shortcuts. It leaves these:

- extra/zoomable pans a flat picture, and this camera turns in three dimensions.
- combobox is for picking by typing. Nobody knows the magpies' names beforehand, so a plain select suits them.
- tooltips attach to elements, and a magpie's name has to follow a bird across the canvas.
- toasts would cover the figure, so answers are written under their questions, and the almanac's notices in the margin.
- extra/data_table is for rows to sort and filter by column. The almanac is a short list of plates in one order.
- `storage.slot` goes on showing a change that it couldn't save, and stops hearing other tabs meanwhile, so a year could be given out twice. `storage.records` saves each entry by itself, so two tabs could pass the limit or share a number.
