# The Pie From Tuesday

This page is a silent comedy to play with, drawn on a 2D canvas. Two islands feud across the date line, where anything that's thrown into yesterday lands before anyone has thrown it. You click someone on Monday, and a pie, a fish or a piano flattens them. Tuesday now owes the throw. It puts the prop somewhere safe, and an accident launches it anyway. You can try to stop that, and you can crank the film back to see how it happened.

## Starting it

The page is written in Stet, whose pages are experimental, and it has been tried only in Chromium. You need Stet, and Node 22.15 or later. Run this in the project's folder, and open http://127.0.0.1:8080.

    stet run --watch

## An example

On a fresh page, press these three keys about a second apart.

1. Press **1**, and a pie lands on the Mayor.
2. Press **7**, and the goat is tied to a stake.
3. Press **B**, and a sentry guards the bench.

A sneeze startles the goat, which yanks out the stake. The stake hits the sentry, who falls on the bench's leg. Twelve seconds after your first key, the pie is thrown, and its ticket beside the crank reads:

    1. A pie on the Mayor
    “This pie has not even been BAKED yet!”
    Thrown by a sneeze, a goat, your stake, your sentry, a bench and two aldermen

Press the ticket's last line to see the accident again. The Help button lists all the keys.

## The rules

A *prop* is a pie, a fish or a piano. The four *catapults* are the bench, the shed, the palm and the cannon. A *runner* is the goat, the barrel or the bucket, and it *bolts* when it sets off for a catapult's trigger.

### Landings and throws

- A click on anyone on Monday, or a key from 1 to 6, drops a prop on them within a quarter of a second. They stroll no further until it lands. No click is refused, and there's no limit to them.
- Each click makes a *booking*, which says who is hit, by what, and how and when that's thrown. No later click on Monday changes it, and nor does the crank.
- Everything that lands is thrown, and it's the same object with the same number. It follows a parabola, never jumps, and ends on the lawn just as it landed.
- A prop comes into Monday through a numbered hoop, which stands on a pole on the date line, and is thrown through that same hoop. A hoop that's waiting its turn is put away three seconds after the landing, until Tuesday finds its prop.
- Tuesday pays its debts in order. A prop is thrown within 12 seconds of its landing or of the throw before it, plus a second for each precaution that it uses.

### Accidents

- Every launch has a visible physical cause. A sneeze, a bee, a boot or debris sets off a runner, which strikes a trigger, or else debris strikes the trigger itself. The catapult keeps still until then, and the prop rests on its arm until that jerks.
- Each link gets at least a second. The links are whatever sets a runner off, a rope, the run to the trigger, a sentry, the catapult and the flight.
- Tuesday finds a prop within 1.2 seconds of its click, or else as soon as its catapult has been put right. So no catapult has two props at once. The prop is always in before the trigger is struck.
- Accidents take turns, and wait only as long as they must. One begins at the throw before it, though one that no debris starts also waits for 4.2 seconds from its click.
- Every catapult sheds debris as it throws. If you click while the last throw that's owed is at least four seconds off, that throw's debris starts the new accident, which makes a *tangle*. Debris that has no accident to start falls in the sea.
- A runner is home 3.8 seconds after it bolts, whether it was free, tied or stopped, and it isn't set off again before then.
- On Tuesday, no prop or runner goes through another, a roof or an alderman. No prop touches the head or the hat of whoever carries it. No prop, runner, stake or carrier goes through a sentry, so the bench's steps aside for a goat or a barrel that's bound for the cannon.

### Precautions

- A *stake* ties the goat, the barrel or the bucket (7, 8 or 9). When that's next set off, it strains at its rope and yanks out the stake, which flies on to the trigger. The runner gets nowhere near, and is then loose again.
- A *sentry* guards the bench, the shed, the palm or the cannon (B, H, T or N). He stops whatever next comes for the trigger, falls on it himself, gets up and leaves. Sentries come and go by trapdoor.
- You *ask* for a precaution by its key, or by a click on its runner or its catapult. A click on a stake or a sentry counts as one on what it's there for, and so does a click on a prop that's in a catapult.
- An ask takes the precaution, even if nothing is owed. It's in place within a quarter of a second, and stays until the next accident that it's in the way of uses it up. It has no say in which accident a click gets.
- An ask for one that's in place calls it off. It leaves the stage within half a second, and you can take it again later. Nothing on the stage jumps as one comes or goes.
- An ask is too late for a stake from when its runner bolts until that's home. It's too late for a sentry from when something sets off for the trigger, as even a tied runner does when it bolts, until the catapult has been put right. A late ask takes nothing and calls nothing off.
- For half a second of film after an ask that counts, even a late one, another for the same precaution does nothing, so a double click counts once. That second ask doesn't count, isn't judged too late, and doesn't make the half second any longer.
- Each precaution that's used puts off the blow and the throw by exactly a second, and an accident uses two at most. Calling one off gives that second back. Later accidents move the same way, by a second at most and only as far as they must, and every other precaution stays as it was. If debris would then strike a trigger before its prop was in, Tuesday finds that prop sooner, by under 0.6 seconds.
- No precaution saves anyone. Every prop keeps its victim, its spot, its catapult, its cause and its place in the order. Nothing that has happened is moved, nothing is moved into the past, and an accident whose runner has bolted doesn't change at all.
- You get the blame for each precaution that's used, on the ticket and in the excuse, and none for one that's called off.

### The film and the crank

- Cranking backward and forward shows the same events, to the pixel. A frame that has been shot never changes, and a replay writes off no debt.
- Turning the crank runs the film either way, and the film waits while the crank is held. The finger that takes it keeps it until it lifts. Any other that touches it meanwhile does nothing, and has to touch it afresh to take it.
- A click on Monday or any ask, even one that's late or does nothing, cuts a replay to the end of the film and is judged there. It also starts a film that's paused or held.
- A running film keeps pace with the clock, but never skips more than a quarter of a second between frames.
- The counter gives the time of the frame on show, and in a replay the film's length too. A screen reader gets both from the crank.
- A reload begins a new film.
- A device that asks for reduced motion gets no flicker, dust or scratches.

### Aiming and looking

- A click or a tap hits whoever or whatever is painted foremost under it, and may miss by a little. The heap that's on someone counts as them. A click with Ctrl or the right button is left to the browser.
- A click within half a second of another hits the same person or precaution, if it would have in the picture that the other one saw. So a cut, a sentry's drop or a moving view can't split a double click. A person gets a prop for each half. This half second is real time, and runs out even in a pause or a replay.
- A drag circles the stage, and a scroll or a pinch moves to a close-up of Tuesday. Neither is a click.

### Following a tangle

- A limelight follows each accident from link to link. In the wide shot, everything that has a part stays in the picture from any side, and in the opening view each spark, runner and trigger shows as it does its part.
- Whatever makes contact shows from any side, if only as a double exposure through what's in front. It can still be covered by what it hits, by the man whose boot or sneeze it is, or by its own stake.
- A catapult and its prop get a double exposure from the blow until just after the throw, though one part can be behind another or behind what has just hit it. A thrown prop that's past its hoop is in yesterday, so it's a double exposure too.
- The banners are gauze with solid letters, so whatever is behind one shows through.
- Props pile up. Each comes down on its victim, and any that are in its way, even on a neighbor, dodge it and hop on top. So the oldest is at the top and goes first. A puff of dust picks it out as it's paid for, and none jumps as it goes.
- A prop at rest is on the lawn or on another, and inside none. In the air, props can pass through each other if clicks are under 0.6 seconds apart, or if another heap is in the way. A heap of more than about six is squashed to the height of a banner.
- Numbers are painted over everything, each on a string that's pinned where its own prop or hoop shows. A thing that's wholly behind other props gets a double exposure, but a house or a person can hide it. The numbers of the oldest eight props on Monday keep apart and in the picture, and later ones may overlap.

### Tickets and title cards

- Each booking has a ticket with its victim's complaint. Once the throw has been made, the ticket also names the culprits, even if you crank back. Pressing it replays the landing or the accident from 0.7 seconds before.
- The ticket of the next throw that the frame on show owes is marked. The strip shows it whenever the mark moves or a ticket is added. Under the mouse the strip keeps still, and it catches up when the mouse leaves, unless you've scrolled it since.
- Title cards keep to the foot of the picture, where they hide no landing or cause. The film never stops for one, so a line that finds the card in use for too long goes without.
- Every throw gets a card with Tuesday's excuse. Of those that suit the accident, it's the one that has gone unused for longest, so no eight throws in a row have the same one twice.
- Tuesday's Mayor has three denials for each catapult, which come round in turn. When all is paid, the narrator gives one of three morals, which goes by the number of the last throw.

### The page's own words

- The heading gives the throws that Tuesday owes in the frame on show, and the seconds that you've bought on those that it has made by then.
- The page invites you to try a precaution while a throw is owed, until you've asked for one, in time or not.
- Every ask that counts gets a notice, which a screen reader is given too. It says "Tied!", "On guard!", "Called off!" or "Too late!". It replaces any older one, and stays for two seconds. An ask that does nothing leaves the last notice as it was.
- The crank brings back neither a notice nor an invitation that an ask has ended, since they're no part of the film.
- None of these words lies on the picture or on another. They're above the picture, though a phone on its side has the invitation and the notices above the crank. In a window so small that the page scrolls, such as 320x400, a notice scrolls away with the heading.
- Their room is always kept, so the stage doesn't move as they come and go. That takes at most a tenth off the stage on a phone or a laptop, and up to a fifth in a desktop window that's only 500 pixels high.

## What's proved, and what's only tested

The proofs are mostly about the bookings, and cover any clicks and asks at any times. They say nothing about a call that panics, and indexes and overflow are checked at run time. These things are proved:

- Every click is booked a landing and a throw, in order and within the times above, and its victim waits on the spot. Each link gets its second, no catapult has two props, Tuesday waits only as long as it must, and a throw that's four seconds off at a click starts that click's accident.
- An accident uses just the precautions that are waiting in its way, and each costs it exactly a second. None saves anyone or moves the past, and a double ask counts once. Any other ask that's in time takes its precaution or calls it off, and no other.
- A frame that has been shot keeps its bookings and its precautions. A click or an ask leaves the film running, and it then moves on by as much time as the page says has passed.
- The stage asks for no prop that isn't booked, and skips no booking until its throw has landed. It draws both props from the same booking. In every frame it asks for each link of each accident.
- The soonest throw that's owed is the one that's picked for the mark. Each excuse is from the list for its kind of accident, and waits until the rest of that list has been used.
- Spreading the numbers out loses none, changes no pin, and leaves no two that the code counts as touching.

The compiler also checks that painting uses no clock or random numbers. Everything else is only tested:

- When an ask is too late, and which accidents a precaution is in the way of, are tested against a slow model that books nothing ahead. The proofs take both from the code, so they would still hold if every ask were refused.
- Shapes, movements and what can be seen are tested in what the whole stage draws, for every cause at every catapult and from many sides. So is that a frame shows its stakes and sentries, and follows the new bookings after an ask. At six moments of a tangle, the real canvas is compared with a slow model of the painter.
- The controls, the counts, the tickets, the cards and the notices are tested in Chromium, and the layout in 15 windows.
- A script rewinds the built page through five films, one with 200 props, and compares every pixel.

With no GPU, a frame takes about 30 ms on an empty stage, 75 ms under 100 wrecks and 210 ms under 500. Taking a precaution or calling it off keeps a copy of the bookings for the frames before it. The page used about 100 MB with 500 props and 1,000 asks.

## The code

    stet prove           # proves the claims
    stet test            # runs the tests, some of them in Chromium
    stet test --scripts  # also runs the script that compares every pixel
    stet release         # writes the site to site/dist

In the code, a booking is a `Gag`, a catapult is a `Rig`, and whoever carries a prop to it is its keeper. The `Reel` holds the bookings, the `Projector` picks a `Frame` from it, and the stage draws that frame. All of it is in site/src:

- story/ has the rules and their claims, and the title cards' lines. Begin with gag.stet, plot.stet and reel.stet. You can skip scaffolding.stet, which only helps the prover.
- stage/ turns a frame into polygons. routes.stet has a runner that's free, stakes.stet one that's tied, and debris.stet the debris. The four catapults are in rigs/.
- solid/ has the geometry, the camera, the painter and the layout of the numbers.
- The files at the top are the page. booth.stet holds the film, picture.stet paints it, and aim.stet says what a click hits.

Tests lie beside their subjects. Their helpers are in theater.tests for the page, seats.tests for screens and viewpoints, and story/takes.tests for reels. The three rules in SPEC.md have stage/same_object.tests, stage/visible_cause.tests and site/test/same_events.mjs, which is a script because a page test reads only one pixel at a time. The stage's tests know things by their looks, so if you restyle one, change its row in stage/audience.tests.

The page uses Stet's look, icons, dialog, toasts, shortcuts and extra/gestures. It leaves extra/zoomable, which enlarges a flat picture and can't circle a stage, and extra/data_table, since the tickets are a strip of replay buttons with no columns.
