# Not Quite Enough Magpies

Figure 7 of a textbook shows that 28 magpies can't bridge 30 paces of the Milky Way. The Weaver Girl and the Cowherd step out anyway. Each bird that's been trodden on drops away, races underneath and becomes the next step, until the lovers meet and the caption has to print a correction.

It's a web page that draws on a 2D canvas, written in Stet. Stet's pages are experimental, and this one has only been tried in Chromium.

    stet run --watch    # serves it, and shows each change that you save
    stet test           # runs the tests, which need Node 22.15 or later, and Chromium
    stet prove          # proves the claims
    stet release        # writes the site to site/dist

## How to use it

- **Turn the sky** by dragging it, and zoom with the wheel or a pinch.
- **Lead a lover** by dragging them, or the ring at the end of their bridge. Hold it overhead for a spiral, on a star cluster to go round that, or on the other ring to meet. Or choose a lover in the margin, and then press anywhere or use the arrow keys.
- **Send birds to rest** with the slider. They perch on the Dipper, and the others whirl faster.
- **Ride a magpie** by clicking it, or picking its name.
- **Let them meet,** or leave them alone and they will. That wakes the resting birds. You can then part them for another crossing.
- **The questions** are answered by doing what they say.

Keys lists the shortcuts. If your device asks for less motion, the figure starts paused. Nothing is saved.

## The rules that it keeps

**Every footfall lands on a bird.**
- Proved: from the first step off the bank, a walker's planted foot is exactly where a bird of their bridge is, and the birds of a bridge hold still. A step is refused only when the foot that it would lift has no bird to go to.
- Only tested: that the swinging foot comes down on that bird too, that the next bird is about a pace away, and that nobody waits over a second for one while walking.

**Each magpie makes its whole journey visibly, and you can ride along with it.**
- Proved: there are always 28 birds, each with a place and exactly one job. As time passes, none moves faster than 30 paces a second along any axis, so none skips a part of its way.
- Only tested: that every bird is drawn, that a lap passes under the bridge, and that a ridden bird stays near the middle of the picture. A bird can still pass behind something, or out of the frame in a close view.

**The flock always keeps enough birds at work to carry both walkers.**
- Proved: each walker always has at least five birds at work, of which at least two are in the bridge.
- Only tested: that five can keep up with a walker, that birds do go to rest when they're sent, and that the rest then fly faster.

Everything else is only tested, including that the lovers can meet whatever the reader has done, that the flock then flies both routes, and the caption, the labels, the questions and the controls. A route remembers its last 1,500 footfalls, which is about twelve minutes of walking.

## The code

It's all in site/src.

- rules/ has no vars or views. roster.stet and flock.stet are the proved core: only they can change a bird's job or move it. The choreography in the other files can only ask them to. crossing.stet runs the story.
- picture/ turns a crossing into shaded triangles, and has the camera, the labels and the pointer's geometry.
- The files at the top have the page's state and views, starting from app.stet.

Of Stet's own parts, it uses the starter's look, extra/gestures, and the widgets dialog and shortcuts. It leaves these:

- extra/zoomable pans a flat picture, and this camera turns in three dimensions.
- combobox is for picking by typing. Nobody knows the magpies' names beforehand, so a plain select suits them.
- tooltips attach to elements, and a magpie's name has to follow a bird across the canvas.
- toasts would cover the figure, so answers are written under their questions.
