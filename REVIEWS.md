# Reviews

## 2027-01-08, at 62dbbfb

I found two small bugs, both in double clicks, and nothing that breaks the brief's three rules.

**What I tried,** on the built page in headless Chromium:
- 26 random films, with 246 props and 6,480 asks, some made during a replay. Every notice, debt, count of seconds, mark and blame on a ticket matched a model of the tickets' rules, and every throw had a fitting excuse. At 4,082 moments that were cranked back to, the shapes drawn, the card and the counts were the same again.
- Clicks, taps and double taps; a pinch whose fingers meet; keys under Help, with capitals and on the number pad; Help opened with a hand on the crank; and windows from 1x1 to 3000x100.
- 2,000 props on one victim, and 4,900 asks in a film of 200 props. Nothing panicked.

I didn't try another browser, a real phone or a screen reader.

### Bugs

Each begins on a fresh page at 1280x800.

**1. A double click can say "Too late!" and take the precaution anyway.**
- Input: press 1 at 0:00.6. Click the goat, at (868, 343), at 0:11.3 and 0:11.5, which are either side of its getting home. Press 1 at 0:12.0.
- Right answer: "Too late!" and a loose goat, as after the first click alone. The ticket and README.md say that a double click counts as one click, and Help says "Asking twice within half a second counts as asking once."
- What it did: the page said only "Too late!", but the goat was tied. Ticket 2 read "Thrown by a bee, a goat, your stake, a ladder and a loose plank", and I had bought a second. Clicks on the bench at 0:13.7 and 0:13.9 likewise post a sentry under "Too late!".

**2. A double click on someone during a replay can flatten someone else too.**
- Input: play to 0:12.0, and crank back to 0:00.4. Click the Baker, at (165, 400), twice, 0.15 seconds apart.
- Right answer: only the Baker is hit, as when the same clicks are made at 0:00.4 with no replay. README.md says that both halves of a double click are aimed at the frame that the first one saw, so the second can't find whatever is there once a replay has cut to its end. It says so under "Calling one off", so the owner may want it for precautions alone.
- What it did: a pie landed on the Baker, and a piano on the Sailor.

### For the owner to decide

README.md gives both of these.

- **"Called off!" can be on show while the precaution is in place.** Press 7 three times, 0.7 seconds apart. The goat is tied again, but the notice stays for over a second more. Taking one gets no notice, so "Called off!" is also the last notice that a screen reader is given. Should taking it again replace the notice?
- **Clicks and asks have no limit.** With no GPU, a frame took 180 ms under 500 wrecks and 750 ms under 2,000, and was quick again once they were paid for. 4,900 asks took about 120 MB. Ordinary play comes nowhere near either.

## 2027-01-08, second review, at e51af09

I looked where the first review didn't: at what lies over the picture, the title cards, the tickets and the crank. I found three bugs, and the first two hide the cause of a launch from some sides. The code hasn't changed since the first review, so I didn't try its two bugs again.

**What I tried,** on the built page in headless Chromium unless it says otherwise:
- Where the invitation and the notices fall on the triggers and runners, worked out for nine screens, 63 directions and two heights, wide and close up. I then looked at some of the worst on the page.
- The title cards of 3,000 random films with precautions taken and called off, in a scratch test of the story's code. None of 24,434 cards was cut short, and every throw got its excuse.
- The strip of tickets with the keyboard's focus in it, under a resting mouse, under Help, after a tap, and as a phone is turned. The crank with wide circles of the mouse, and with two fingers.
- Nineteen window sizes, in which no ticket or replay moved the picture or the crank. Doubled text, forced colors, and keys with Ctrl, Alt or Meta.
- Cranking back at 0.67, 1.25 and 3 device pixels to a CSS pixel, the last with reduced motion. All 111 frames were the same again, to the pixel.
- On the real clock: the film's speed, a burst of notices, a frozen tab, and leaving the page and coming back.

I didn't try another browser, a real phone or a screen reader.

### Bugs

Each begins on a fresh page. Keys 1, 2 and 3 are pressed at 0:00.6, 0:01.2 and 0:01.8.

**1. On a phone, the invitation can hide a whole launch.**
- Input: at 568x300, drag the picture 300 pixels to the right, or press D 45 times. Press 1, 2, 3, take no precaution, and watch from 0:16.2 to 0:17.6.
- Right answer: the paint pot is seen to hit the peg, and the palm to spring up with the fish. SPEC.md says "Every launch has a visible physical cause", and the ticket "Make a tangle easy to follow" adds "wherever I stand". README.md says that a catapult and its prop show from any side, from the blow until the throw.
- What it did: "Try to stop the throw!" covered the peg, the palm, the fish and the hoops' numbers, with the limelight behind it. It's up whenever a throw is owed, until a precaution has been tried.
- It happens on other phones too. At 375x553 the same blow is hidden after W 11 times and D 46 times. At 667x331 the invitation covers hoop 2's number in the opening view, at 0:08.4 after keys 1, 2, 3, 4, 5, 6, 2, 2. I found no view at 1280x800 or 390x800 in which it covers a trigger, or a runner that's at home.

**2. "Too late!" can hide the very blow that it's about.**
- Input: at 1280x800, press W 11 times and D 46 times. Press 1, 2, 3, and T at 0:16.0.
- Right answer: the paint pot is seen to hit the peg at 0:16.2, by the same rules.
- What it did: the notice covered the peg, its rope and the blow. It goes after two seconds, and the blow can then be cranked back to, so this matters less.

**3. A second finger that brushes the crank takes it from the first.**
- Input: at 390x800, put a finger on the crank at 0:09.0, and turn it back once, to 0:06.0. Keep that finger down, touch the crank with another, and lift that one. Turn back once more with the first, taking a second over it.
- Right answer: 0:03.0, since the first finger never let go. README.md says that turning the crank runs the film either way.
- What it did: the crank ignored the turn, and the film played forward to 0:07.0 under the finger.

### For the owner to decide

- **A number can seem to belong to a person.** README.md says that a person can hide the thing that a pin is in. At 1280x800, press 3 four times, 0.6 seconds apart from 0:00.6. At 0:15.6, in the opening view, the piano's 2 is pinned to the Duchess's hat, which looks much like a pie. The ticket asked that it be plain which thing each number belongs to. Should a pin keep clear of people too?
