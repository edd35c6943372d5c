# The Pie From Tuesday

A silent comedy on a 2D canvas. Two islands feud across the date line, where anything that's thrown into yesterday lands before anyone has thrown it.

- **Click anyone on Monday,** and a pie, a fish or a piano flattens them. It leaves a numbered hoop on the date line, and Tuesday now owes a throw through that hoop.
- **Watch Tuesday** put the prop somewhere safe. A limelight follows the accident that launches it anyway. Past the hoop it's in yesterday, so a double exposure shows the rest of its way.
- **Click several people,** and the debris from each accident sets off the next. Click one again and again, and the props pile up.
- **Try to stop the throw.** Click the goat, the barrel or the bucket to tie it to a stake, or a catapult to post a sentry. Each buys a second, and becomes part of the accident. Click it again to call it off.
- **Turn the crank** to run the film either way, or press a ticket to see a landing or an accident again.
- **Drag** to circle the stage, and scroll or pinch for a close-up of Tuesday. Help lists the keys.

It's written in Stet, whose pages are experimental. It has been tried only in Chromium.

    stet run --watch     # serves the page, and needs Node 22.15 or later
    stet prove           # proves the claims
    stet test            # runs the tests, some of them in Chromium
    stet test --scripts  # also rewinds the built page, and compares every pixel
    stet release         # writes the site to site/dist

## The rules that it keeps

The *reel* is the film's schedule. Each click on Monday adds a *booking* to it: who is hit, by what, and how and when that's thrown. The *projector* picks a frame from the reel, and the *stage* draws that frame. A *runner* is the goat, the barrel or the bucket, and it *bolts* when it sets off for a catapult's trigger.

The proofs are mostly about the reel, and these gaps apply to every rule below:

- That the film shows what's on the reel is only partly proved. It's only tested that a frame has its stakes and sentries, and that new frames follow the new schedule once a precaution has been taken or called off.
- Shapes, positions, pixels, the controls, and the counts of throws and seconds are only tested.
- A proof says nothing about a call that panics. Indexes and overflow are checked at run time.

**Everything that lands is thrown, the same object along an arc that meets the spot.**
- Proved of the reel: no victim is refused. The prop lands within a quarter of a second, and the victim strolls no further until then. It's thrown within 12 seconds of its landing or of the throw before it, plus a second for each precaution that it uses. Neither a later click on Monday nor winding changes a booking.
- Proved of the projector: a click leaves the film running, even if it was paused or the crank was held. A running film moves on by as much time as the page says has passed.
- Proved of the stage: it asks for no prop that isn't booked, and skips no booking until its throw has landed. The prop that lands and the prop that's thrown are drawn from the same booking.
- Tested: a click finds the person who's painted foremost under it, in any pose or view, and they're drawn flat under the prop as it lands. Both halves of a double click find the same person, whatever the picture does between them. Told apart by their shapes, the stage has just as many pies, fish and pianos as it should. Each kind, from each rig, follows a parabola and ends as the one that landed was drawn at that moment, in a heap too. The thrown prop bears the same number, never jumps, and goes through the hoop by which it came into Monday. A replay writes off no debt.

**Every launch has a visible physical cause.**
- Proved of the reel: an accident begins no sooner than its prop's landing, or than the throw before it. The prop is in its catapult by the time that the trigger is struck, and no catapult has two props at once.
- Proved of the reel: if you click on Monday while the last throw that's owed is at least four seconds off, that throw's debris starts the new accident. An accident that debris starts begins at the very moment of the throw before it.
- Proved of the reel: each link gets at least a second. The links are whatever sets a runner off, a rope, the run to the trigger, a sentry, the catapult and the flight.
- Proved of the stage: in every frame it asks for the runners and what sets them off, the debris, the sentries and all four catapults. In any tangle, each of those is matched with its own accident, and a runner is home before it's set off again. That any of them is then seen to move is only tested.
- Tested, in what the whole stage draws, for every cause at every catapult: the gust, the bee, the boot or the debris reaches what it sets off. The goat, the barrel or the bucket runs into the trigger. The catapult keeps still until then, and the prop rests on its arm until that jerks. What happens between the trigger and the arm has a test for each catapult. On Tuesday, no prop or runner goes through another, a roof or an alderman. No prop touches its keeper's head or hat, from the trapdoor to the throw.
- Tested, at three sizes of screen: from the opening view, each spark, runner and trigger shows as it does its part, and in the wide shot each is inside the picture from 36 directions.
- Tested on the page, in 15 windows: no words but the title cards lie on the picture, none lie on each other, and the picture keeps still as they come and go.
- Tested, from any side and in any tangle: whatever makes contact shows as it does, if only as a double exposure through what's in front. The thing that it hits can still cover it, and so can the man whose boot or sneeze it is. From the blow on a trigger until the throw, the prop and each part of its catapult show too, though one part can be behind another or behind what has just hit it. Anything that's behind a banner shows between its letters.

**Cranking backward and forward shows the same events.**
- Proved: a frame that has been shot keeps its bookings and precautions, whatever you then wind, click, take or call off. No frame has a booking from a later click. The stage and the flicker are both given the frame that's being painted.
- Tested on the page, with three fingers on the crank: only the one that took it moves the film or lets it run on.
- Checked by the compiler: painting uses only canvases, and so no clock or random numbers. That it keeps nothing from one picture to the next is only tested.
- Tested on the built page: every pixel, the title card, the counts of throws and seconds, and the marked ticket are the same again at 180 moments of a tangle of six props, flicker and all, when it's cranked back and when it's replayed. So they are after 30 leaps, at eight moments of a heap of four, at 126 moments of a film with a stake and a sentry, at 79 of one in which two sentries are called off, and at five moments of a film with 200 props.

**No precaution saves anyone, and nothing gets past one.**
- Proved: whatever you take or call off, every prop keeps its victim, its spot, its catapult and its cause. No moment that has passed is moved, and none is moved into the past. An accident whose runner has bolted doesn't change at all.
- Proved of taking one: no prop is thrown sooner, or more than a second later.
- Proved of calling one off: no prop is thrown later, or more than a second sooner. The accident that would have used it throws exactly a second sooner, and every other accident keeps its precautions.
- Proved of asking: an ask does nothing if it's within half a second of one for the same precaution that counted, even one that was too late. Every other ask counts. One that's judged too late changes no booking or precaution. Any other calls it off if it's in place, and takes it if it isn't. No other precaution comes or goes, and the film is left running from its end.
- Proved of the reel: Tuesday waits only as long as it must. An accident begins at the throw before it, though one that no debris starts also waits for 4.2 seconds from its click. A prop is found within 1.2 seconds of its click, or else as soon as its catapult has been put right.
- Proved of the reel: an accident uses just the precautions that are waiting in its way when it bolts. It uses none that was called off, or that an earlier accident used. Each puts off the blow and the throw by exactly a second, and there are at most two.
- Not proved, but tested: when it's too late, and which accidents a stake or a sentry is in the way of. The proofs take both from the code, so they would still hold if every ask were refused, or if debris got past a sentry.
- Tested against a model that books nothing ahead: which asks are too late, do nothing or call one off, and when every prop is found and thrown. The ticket's words, the arcs and the hoops are only tested too.
- Tested on the page, through 100 asks at an uneven pace: the notice on show is that of the last ask that counted, for two seconds.
- Tested, in what the whole stage draws, for every cause at every catapult: a tied runner stays roped to its stake and gets nowhere near the trigger, and the stake flies to that. A runner, a stake or debris comes up against a sentry and goes back. At each catapult he falls on the trigger, gets up and leaves. The limelight is on each link.
- Tested, in what the whole stage draws: each stake and sentry leaves within half a second of being called off, and can come back. Nothing on the stage jumps as one is taken or called off.
- Tested, from any side: each of those links shows, though a runner can be behind its own stake. No prop, runner, stake or keeper goes through a sentry.

**A tangle can be followed.**
- Tested of heaps: each prop comes down on its victim, and at rest it's on the lawn or on another, and inside none. None jumps as one is paid for. While they're in the air, props can pass through each other if clicks are under 0.6 seconds apart, or if another heap is in the way.
- Proved of the numbers: spreading them out loses none, changes no number or pin, and leaves no two that the code counts as touching. It's only tested that the oldest eight are then clear of each other, pinned to the right things and in the picture. A house or a person can hide the thing that a pin is in.
- Proved of the marked ticket: the throw that's picked is the soonest that the frame owes, and one is picked whenever any is owed. That its ticket is then marked, and how the strip moves, are only tested.
- Proved of the excuses: each comes from the list for its kind of accident, and isn't used again until the rest of that list has been. No eight throws in a row have the same one twice. It's only tested that the words fit, that they blame you just when you helped, and that each gets its title card.

For all of these, one test ties the stage to the screen: at six moments of a tangle, the canvas has the grays that a slow model of the painter gives, at over 100 points each.

## Taking precautions

- **A stake** is for the goat, the barrel or the bucket (7, 8 or 9). When that's next set off, it strains at its rope and yanks out the stake, which flies on to the trigger. Then it's loose again.
- **A sentry** is for the bench, the shed, the palm or the cannon (B, H, T or N). He stops whatever next comes for its trigger, falls on that himself, picks himself up and leaves.
- **A precaution is in place within a quarter of a second,** even if nothing is owed, and stays until an accident uses it up or you call it off. The page says "Tied!" for a stake, and "On guard!" for a sentry.
- **It's too late** to tie a runner from when it bolts until it's home, and to guard a catapult from when something sets off for its trigger until it has been put right. The page says "Too late!", and nothing is tied or posted.
- **Each one that's used puts off the blow and the throw by one second.** Later accidents keep their order, catapults and causes, and wait only as long as they must. Nobody is saved, and no frame that has been shot changes.
- **You get the blame,** on the ticket and in the excuse. Beside the debt are the seconds that you've bought, on the throws that the frame on show has made.
- **The page invites you to try one** while a throw is owed, until you have.
- **Each hoop stands on a pole,** whose foot is on the date line.

Where the ticket was silent:

- A tied runner sets off for the trigger when it bolts, so it's too late for a sentry while it strains. Tied, stopped or free, a runner is home 3.8 seconds after it bolts.
- A precaution that's waiting has no say in which accident a click gets.
- A try that's too late still starts the film, cuts a replay to its end, and ends the invitation. The invitation is no part of the film, so the crank doesn't bring it back.
- The way to the cannon goes by the bench's sentry, so he steps aside for a goat or a barrel that's bound there. Sentries come and go by trapdoor.
- A click on a stake or a sentry counts as one on what it's there for. A prop counts as its catapult once it's in it.

## Calling one off

- **Ask again for a precaution that's in place,** by click, tap or key, and it's called off. The stake is pulled up, or the sentry drops through his trapdoor, within half a second. The page says "Called off!", and you can take it again later.
- **For half a second of film** after you take one, call it off or are too late, asking for that same one does nothing. So a double click counts as one click.
- **It's too late to call one off** when it would be too late to take it. The page says "Too late!", and the precaution plays its part.
- **Calling one off starts a paused film.** During a replay it cuts to the end, and is judged there.
- **One that's called off buys nothing,** and gets no blame on the ticket or in the excuse.
- **Tuesday gets its second back.** The accident that would have used it makes its throw a second sooner. Later accidents keep their order and catapults, and wait only as long as they must. Nobody is saved, and no frame that has been shot changes.

Where the ticket was silent:

- Later accidents keep their causes too. If debris would now strike a trigger before its prop had been put away, Tuesday finds that prop sooner, by under 0.6 seconds.
- An ask within the half second gets no "Too late!", even if the runner has bolted since, and doesn't make the half second any longer. Like any other it starts the film from its end, or else on a paused film the half second would never be over.

## Following a tangle

- **Props pile up.** Each comes down on its victim. Any that are in its way, even on a neighbor, dodge it and hop on top of it. So the oldest is at the top and goes first. A throw ends on the lawn where its prop landed, and a puff of dust picks out the wreck that it pays for.
- **A heap never grows taller than a banner,** which is about six props. With any more, all of them are squashed to fit.
- **Numbers are painted over everything,** each on a string that's pinned where its own prop or hoop shows. One that's wholly behind other props gets a double exposure. The numbers of the oldest eight props on Monday keep apart, and any later ones may overlap.
- **The banners are gauze,** with solid letters, so whatever is behind one shows through it.
- **A catapult and its prop get a double exposure** from the blow on the trigger until just after the throw, so they show through the scenery and through each other.
- **The ticket of the next throw that's owed is marked,** and the strip shows it whenever the mark moves or a ticket is added. Under the mouse the strip keeps still. It catches up when the mouse leaves, unless the viewer has scrolled it since.
- **Every victim's complaint is on their ticket.** The film never stops for a title card, so a line that finds the card in use for too long goes without.
- **Every throw gets a card with Tuesday's excuse.** Of those that suit the accident, it's the one that has gone unused for longest.

## Clicks and fingers

- **A double click hits one thing.** A click or a tap within half a second of another hits the same person or precaution, if it would have in the picture that the other one saw. So it can't find whatever is there once a replay has cut to its end, a sentry has dropped or the view has moved. A person gets a prop for each click.
- **Any other click hits whoever is shown under it,** however soon it comes. This half second runs out even if the film is paused or replaying.
- **The finger that takes the crank keeps it until it lifts.** Any other that touches the crank meanwhile does nothing, and has to touch it afresh to take it.

## The page's own words

- **The title, the debt, the invitation and the notices are all outside the picture,** so they cover nothing from any side, wide or close up. They're above it, though a phone on its side has the invitation and the notices above the crank.
- **Their room is always kept,** so the stage doesn't move as they come and go. That takes at most a tenth off the stage on a phone or a laptop, and up to a fifth in a desktop window that's only 500 pixels high.
- **Every ask that counts gets a notice,** which a screen reader is given too. It replaces any older one, stays for two seconds, and is no part of the film. An ask that does nothing gets none, and leaves the last one as it was.

## Where the brief was silent

- A reload begins a new film.
- Clicks have no limit. With no GPU, a frame takes about 30 ms on an empty stage, 75 ms under 100 wrecks and 210 ms under 500. Taking a precaution or calling it off keeps a copy of the bookings for the frames before it. The page used about 100 MB with 500 props and 1,000 asks.
- A click during a replay cuts to the end of the film, and lands there.
- A click starts a film that's paused, or held by the crank. It may miss someone by a little, and the heap that's on them counts as them. A click with Ctrl or the right button is left to the browser.
- Tuesday works through its debts in order. In a long queue, a hoop is put away after three seconds, until Tuesday finds its prop.
- Title cards keep to the foot of the picture, since a full one would hide a landing or a cause.
- A device that asks for reduced motion gets no flicker, dust or scratches.

## The code

In site/src:

- story/ has the rules and their claims, and the title cards' lines. Begin with gag.stet, plot.stet and reel.stet. precautions.stet says when one can be taken or called off.
- stage/ turns a frame into polygons. Its rigs/ are the four catapults, heaps.stet piles up the wrecks, and stakes.stet and sentries.stet have the viewer's help.
- solid/ has the geometry, the camera, the painter, the layout of the numbers, and the silhouettes that a click is aimed by.
- The files at the top are the page. booth.stet holds the film, picture.stet paints it, and aim.stet says what a click hits.

Each of the brief's three rules has its own tests: stage/same_object.tests, stage/visible_cause.tests and site/test/same_events.mjs. The first two know things by their looks, so if you restyle one, change its row in stage/audience.tests. The last is a script, since a page test reads only one pixel at a time. words.tests keeps the page's own words off the picture.

The page uses Stet's look, icons, dialog, toasts, shortcuts and extra/gestures. It leaves extra/zoomable, which enlarges a flat picture and can't circle a stage, and extra/data_table, since the tickets are a strip of replay buttons with no columns.
