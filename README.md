# The Pie From Tuesday

A silent comedy on a 2D canvas. Two islands feud across the date line, where anything that's thrown into yesterday lands before anyone has thrown it.

- **Click anyone on Monday,** and a pie, a fish or a piano flattens them. It leaves a numbered hoop on the date line, and Tuesday now owes a throw through that hoop.
- **Watch Tuesday** put the prop somewhere safe. A limelight follows the accident that launches it anyway. Past the hoop it's in yesterday, so a double exposure shows the rest of its way.
- **Click several people,** and the debris from each accident sets off the next.
- **Turn the crank** to run the film either way, or press a ticket to see a landing or an accident again.
- **Drag** to circle the stage, and scroll or pinch for a close-up of Tuesday. Help lists the keys.

It's written in Stet, whose pages are experimental. It has been tried only in Chromium.

    stet run --watch    # serves the page, and needs Node 22.15 or later
    stet prove          # proves the claims
    stet test           # runs the tests, some of them in Chromium
    stet release        # writes the site to site/dist

## The rules that it keeps

The proofs are about the reel, which says what happens and when. Where things are and how they're drawn is only tested. The proofs take it that the film's count of milliseconds doesn't overflow.

**Everything that lands is thrown, the same object along an arc that meets the spot.**
- Proved: the reel refuses no victim, and books a landing within a quarter of a second. The same record books a later throw, which comes within 12 seconds of the landing or of the throw before it. No later click or turn of the crank changes a booking.
- Tested: a click finds the person under it, and the prop lands on them. The thrown prop bears the same number, never jumps, follows a parabola, crosses the date line where it came into Monday, and ends on the spot.

**Every launch has a visible physical cause.**
- Proved: an accident begins no sooner than its landing, and the prop has been put away by the time that the trigger is struck. No accident begins before the throw ahead of it, and no catapult is booked for two props at once. An accident that debris starts begins at the very moment of the throw before.
- Tested: the sneeze, the bee, the boot or the debris reaches what it sets off. The goat, the barrel or the bucket reaches the trigger, and the catapult keeps still until then. In the wide shot, every trigger and arc is inside the picture. Scenery can still hide one from some sides.

**Cranking backward and forward shows the same events.**
- Proved: winding changes no booking, and a click changes no frame that has been shot.
- Tested: the canvas, the title card and the count of throws come out the same after cranking away and back. Nothing is simulated, and even the flicker is worked out from the frame's time.

## Where the brief was silent

- The past can't be reshot, so a click during a replay cuts to the end of the film and lands there. A click also starts a paused film.
- There's no limit on clicks. Tuesday works through its debts in order, and the picture slows down under a hundred or so wrecks.
- Title cards keep to the foot of the picture, since a full one would hide a landing or a cause. A line that finds the card in use for too long is dropped.
- A device that asks for reduced motion gets no flicker, dust or scratches.
- Nothing is saved, so a reload starts a new reel.

## The code

In site/src:

- story/ has the rules and their claims, and the title cards' lines. Begin with gag.stet, plot.stet and reel.stet.
- stage/ turns a frame into polygons. Its rigs/ are the four catapults.
- solid/ has the geometry, the camera and the painter.
- The files at the top are the page. booth.stet holds the film, and picture.stet paints it.

The page uses Stet's look, icons, dialog, shortcuts and extra/gestures. It leaves extra/zoomable, which enlarges a flat picture and can't circle a stage, and extra/data_table, since the tickets are a strip of replay buttons with no columns.
