# Not Quite Enough Magpies

This is a web page to play with, in which a textbook's figure comes alive. Figure 7 shows that 28 magpies can't bridge 30 paces of the Milky Way. The Weaver Girl and the Cowherd step out anyway. Each bird that's been trodden on drops away, races underneath and becomes the next step, until the lovers meet and the caption has to print a correction.

It's written in Stet, and draws on a 2D canvas. Stet's pages are experimental, and this one has only been tried in Chromium.

## Try it

You need Stet, and Node 22.15 or later. Run this at the top of the project, and open http://127.0.0.1:8080.

    stet run

1. Press W and then the Up arrow, before the lovers find each other. The margin says "The Weaver Girl is following you."
2. Drag the slider all the way to the right. Within ten seconds the margin says "10 at work and 18 resting, so a lap takes 2.5 s. No more can be spared."
3. Press "Let them meet". When they do, the caption gains "Correction. For “2 too few” read “18 to spare”." On a first visit, the margin says "Entered in the almanac as Year 1."

To work on it, `stet run --watch` shows each change that you save, `stet test` runs the tests, which need Chromium too, and `stet prove` proves the claims. `stet release` writes the site to site/dist.

## What you're looking at

Each lover is carried by a **crew** of birds. Some of the crew lie still, a pace apart, and make that lover's **bridge**. The others are **racers**, each flying a **lap** from behind the walker to the far end. A **ring** floats ahead of each bridge, to lead it by. Birds that are resting perch on the stars of the Dipper.

A **crossing** lasts from when the lovers set off until they meet, and a lover's **route** is the footfalls that they've made in it. When the two bridges join, the lovers walk to their ends and meet. Then comes the **festival**, in which the flock bursts out and flies both routes, until you part the lovers for another crossing. The **almanac** in the margin keeps the crossings that you've led, and a **retracing** walks one of them again. A **tick** is one update of the figure, and lasts a 50th of a second at most.

What's *proved* holds for every input. **Anything below that isn't called proved is only tested,** on examples. The proofs are about where the birds, the lovers and the camera are, and what's in the almanac. Unless a line says so, they don't show that a control asks for the right thing and no more, or that the picture shows what's there. Nothing proves that the page never panics, and any index or `require` line that isn't proved is checked at run time.

## The three main rules

### Every footfall lands on a bird

- It's proved that from the first step off the bank, a lover always has one foot exactly on a bird of their own bridge. The other is exactly on the next bird for the last 15% of each stride, and for as long as they wait after it. The birds of a bridge hold still. A step is put off for want of a bird only when the next one hasn't landed.
- It's only tested that a shoe is drawn there, on the back of a bird that's the right way up. A foot goes from bird to bird in an arc, without jumping, and the next bird is about a pace away. The lovers keep walking, and never wait over a second for a bird.

### Each magpie makes its whole journey visibly, and you can ride along with it

Click a magpie, or pick its name, to ride it. A bird may pass behind things, and may leave a view that you've zoomed in or are riding in. In any other view, the picture shrinks for as long as a bird would be out of it.

- It's proved that there are always 28 birds, each with a place and exactly one job. In no tick does one move faster than 30 paces a second along any axis, and the page's orders to lead, rest, give a rest, pause, meet, part and retrace move none by themselves.
- It's proved that a frame of up to a second moves no bird over 0.61 paces along any axis for each 50th of a second or part of one, and changes nothing while the figure is paused. It's only tested that nothing else in a frame starts the story again.
- It's proved that halfway through a lap, the curve that a bird is asked to fly is over three paces below the highest of the four points that shape it. It's only tested that every finished lap really goes over two paces under the whole bridge.
- It's proved that in a view no closer than the opening one, the middle of every bird in front of the camera is inside the frame. That holds in the meeting's close-up too, unless the camera is making allowance for a close view of your own. The proof assumes that the camera's numbers are of ordinary size.
- It's only tested that those numbers are ordinary, that only zooming in or riding earns that allowance, and that it's over two seconds after you stop. No bird is behind the camera, wings and tails fit too, and the picture stays large enough to see.
- It's proved that zooming changes how close you've asked to be by just the amount of the zoom, within the limits of 0.7 and 6, and that neither turning nor waiting changes it. It's only tested that resizing the window doesn't make a view close.
- It's only tested that the birds do fly, that each is drawn at full size and can be picked, that a ridden bird stays near the middle of the picture, and that no button or text of the page lies over the sky.

### The flock always keeps enough birds at work to carry both walkers

- It's proved that each walker always has at least five birds at work, of which at least two are in the bridge. No bird is taken out of a bridge to rest. When the slider calls for another bird to rest, one can go so long as each walker has over two in the air, until 18 are resting.
- It's only tested that five birds can keep up with a walker.

## The other rules

### Looking

Drag the sky to turn it, and zoom with the wheel or a pinch. Shift and an arrow zooms toward that side. The Keys button lists the shortcuts. The arrows and the zoom keys repeat while they're held, and the others act once for each press. If your device asks for less motion, the figure starts paused. On a narrow screen the caption goes above the figure, so that the sky and the controls are in view together.

### Leading

Drag a lover, or their ring, to lead them. Or choose a lover in the margin, and then press anywhere or use the arrow keys, which hold on until you let the lover go. Hold the ring on a star cluster to go round that, or on the other ring to meet. Nobody climbs over ten paces, so pointing at the very top of the picture leads away toward the far rim. The questions in the margin are answered by doing what they say.

**Holding a ring overhead builds a spiral.** Overhead is from four to twelve paces straight above the walker's feet, and up to two to either side, as the picture shows them when you put the pointer there. That patch of sky stays overhead until the pointer leaves it, though the walker moves on. The bridge climbs round that place to the pointer's height, or to three paces above its own end if that's higher. A cluster or the other ring under the pointer wins, and nothing is overhead if you're looking down or up at over 55 degrees.

The spiral answers question 7.2 within 30 seconds, unless a cluster or the other ring comes under the pointer, the bridges meet first, or the ring is over seven paces up already, and has too little sky left to climb. That's tested at random times, heights and angles of view, on two sizes of sky.

### Meeting

**The lovers never pass through each other, and can always be brought to meet.** They meet within 25 seconds of "Let them meet", or in their own time if left alone, and then stand about one to three paces apart. Where they would collide, or only just miss, the bridges swerve, so that they go round each other or meet properly. If one bridge comes down on top of the other, they go round again.

- It's proved that whenever the points where they stand differ by under four paces in height, they're at least 0.8 paces apart on the level. That holds because it's checked on every tick, and a lover who would come closer stands still. Sleeves and baskets can still brush.
- It's only tested that the swerving keeps their way clear, so that nobody stands for over a second or is blocked for good, and that it costs no time to lovers who were never led.

**The meeting is seen from the side,** unless you've moved the view or are riding. The camera glides round and back with no cut, and comes closer too if no bird is far off. However many birds rest, within two seconds of meeting the level line between the lovers is within 30 degrees of straight across the picture. Where a bank would be behind the lovers, the camera looks past it, if a slant of 25 degrees will do. The untouched meeting is seen against river or paper.

**A route remembers its last 1,500 footfalls,** which is about twelve minutes of walking. It's proved that a route never has more, and that each step adds its footfall and drops nothing but the oldest one of a full route. It's only tested that parting starts new routes, and that the festival flies the whole of both.

### Resting

The slider says how many birds should rest. They go or come back within ten seconds, and those left at work fly faster. The meeting wakes them all.

**The magpie that you send is the one that rests,** within ten seconds. "Give it a rest" sends the bird that you're riding, and puts the slider up by one at once. It isn't leading. The bird still goes if you hop off, and waits for Play if the figure is paused.

- A bird that's in a bridge is trodden on once more first, and so is a racer if the one behind couldn't take its turn in time.
- If its crew would be left with under five, a bird from the other crew flies over to stand in. Otherwise only its own crew whirls faster, and the lap time in the margin is the average of the two.
- If the slider is already at 18, it stays there, and the bird that has rested longest goes back to work. The others keep their seats.
- If you lower the slider before the bird has gone, resting birds are called back first, all in a moment. It's kept at work only if the slider leaves it no room, as at 0, or if the lovers meet first. Raising the slider again doesn't send it a second time, so another bird may get that rest.
- The button is disabled for a bird that's resting or already waiting to go, for a nineteenth while 18 are waiting, and from when the bridges join until the lovers set off again.

What's proved of the three main rules holds with sent birds too, and these are proved as well.

- Sending is refused in just those cases. Otherwise it adds that one bird to those waiting, raises the slider by one, up to 18, and changes nothing else in the crossing. The button moves no bird, and doesn't pause or unpause the figure.
- As time passes, a waiting bird stays waiting until it rests or the lovers meet. The rule that picks who rests picks only waiting birds, unless the slider asks for more than are resting or waiting.
- While no bird is waiting, time makes none wait, and that rule just sends birds off or calls them back, one at a time, toward the slider's number.

It's only tested that the button sends the ridden bird and does nothing more, and that nothing else sends a bird to rest or makes one wait to go. Two recorded crossings test that the button makes no difference to a reader who never presses it, even to which birds the slider picks.

### The almanac

**A crossing is entered, once, when the lovers meet, if you led either of them since they last set off.** Only the almanac is saved, in the browser, and every tab shares it. It lists just what has been saved, so an entry or a removal that the browser refuses doesn't happen.

It has room for twelve. If it's full, or the browser won't save, the margin says so, and the crossing waits until the lovers part. Removing an entry meanwhile, in any tab, enters it at once, and so does another tab's clearing of the site's other data. That works even if the waiting tab is hidden. If the browser still refuses, the notice stays.

**An entry never changes, and goes only when you remove it.** Years count entries from 1, and no number is used twice. An entry keeps the crossing's count of steps, and as much of each route as the route remembered, to a hundredth of a pace. "Show" draws those routes dashed in the sky until it's pressed again, and one entry shows at a time.

- It's proved that an almanac has at most twelve entries, newest first, each with its own number. Entering adds one with the next number, and is refused only if it's full. Removing takes out just that year. Neither changes another entry or brings back an old number.
- It's proved that the page asks the almanac to remove a year only after you've answered yes to a question. It's only tested that the question names that year.
- It's only tested that saving loses and changes no other entry, through reloads, other tabs and a full store.

Three things aren't guaranteed, and after any of them a year's number can be given out again.

- A browser has no lock on this storage, so if two tabs save within a few hundredths of a second, one change can be lost, though both tabs say that it was made.
- A browser that's killed can lose its last minute of saves.
- If any part of the saved almanac can't be read, none of it is listed. The page says so, and the next entry starts a new almanac at Year 1. The old text is first copied to the key "almanac.unread", in place of any earlier copy, but the page has no way to get it back.

### Retracing

"Walk it again" shows an entry, and has the lovers retrace it. In a festival it parts them first. It lets go of a lover that you'd chosen, so that dragging and the arrow keys turn the sky. Once they're walking, leading or "Let them meet" ends the retracing, and removing the entry does so at any time, in any tab. Retracing isn't leading, so by itself it earns no entry and answers none of questions 7.1 to 7.4. If you'd already led them in that crossing, it's still entered.

**A retracing follows the old routes, and keeps every rule of walking,** so nobody waits over a second. Leaving out five at each end, the lovers step within a pace of every kept footfall, in order, except where they swerve to avoid each other. That goes for every entry, including one that contains a retracing. They meet only once both have finished, within five paces of the old place. That takes at most a minute, plus half a second for each footfall of the longer route. A lover who has fallen ten seconds behind, on a long route, makes up time by cutting corners, which can shorten a very tight loop, though still within the pace.

- What's proved above about footfalls, journeys and distance holds during a retracing too. It's also proved that nobody is being led during one, that leading ends it, and that neither starting it nor time passing counts as leading. While it lasts, the bridges join only when both are marked as finished, and within five paces of the place where it's set to end.
- It's proved that until it swerves, a bridge counts a footfall as done only when the distance to it, plus what it's told is the way to its next bird, is under a pace.
- It's only tested that the bird then lands there and is trodden on, so that the routes are followed, tight loops included, and that the same holds once a swerve is over. Nor is it proved that the routes are marked as finished only at their ends, or that the place is the entry's.

### The picture

- **A bridge reads as a walkway.** A bird that has landed holds its wings flat and shows them ochre, with a pale edge. The racers are dark, flap, trail speed lines, and swing out to either side as they pass below. How well that reads was judged by eye.
- **A perched bird reads as a magpie** from any side, with a head, a plump body, a long tail, and a white shoulder and belly. Seen along the Dipper, its neighbors can hide it. The tests check that it's broad, and shows black and bright white, from random angles and on a ride. The likeness was judged by eye.
- **A label that has settled is clear of the clusters and the Dipper's stars,** unless you've zoomed in or are riding. The tests judge a label's width from the number of its letters. Birds and lovers can still pass in front of one.
- **The shortfall's label points halfway between the last birds of the two bridges.** From when they join until the lovers set off again, it's struck out and has no line.

High-contrast themes were only checked by eye.

## The code

It's all in site/src.

- rules/ has no vars or views. roster.stet and flock.stet are the proved core, since only they can change a bird's job or move it, and the other files can only ask them to. crossing.stet runs the story, rota.stet decides who rests, and flying.stet chooses where each bird makes for. wishes.stet says where the bridges want to go, forecast.stet looks ahead for collisions, and retracing.stet follows old routes. almanac.stet is what's saved, so run `stet accept` after changing its types.
- picture/ turns a crossing into shaded triangles, and has the camera, the labels and the pointer's geometry.
- The files at the top have the page's state and views, starting from app.stet. Only shelf.stet touches the browser's storage.
- The tests share a few helpers. rules/running.tests runs a crossing on, rules/drawn.tests has the numbers that are drawn at random, and rules/years.tests has crossings for the almanac. picture/viewing.tests has the sizes of sky, and helpers.tests opens the page.

Of Stet's own parts, the page uses the starter's look, extra/gestures, and the widgets dialog and shortcuts. It leaves these out.

- extra/zoomable pans a flat picture, and this camera turns in three dimensions.
- combobox is for picking by typing. Nobody knows the magpies' names beforehand, so a plain select suits them.
- tooltips attach to elements, and a magpie's name has to follow a bird across the canvas.
- toasts would cover the figure, so answers are written under their questions, and the almanac's notices in the margin.
- extra/data_table is for rows to sort and filter by column. The almanac is a short list of plates in one order.
- `storage.slot` goes on showing a change that it couldn't save, and stops hearing other tabs meanwhile, so a year could be given out twice. `storage.records` saves each entry by itself, so two tabs could pass the limit or share a number.
