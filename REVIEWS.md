# Reviews

## 2027-01-08, at 62dbbfb

I found two small bugs, both in double clicks, and nothing that breaks the brief's three rules.

**What I tried,** on the built page in headless Chromium:
- 26 random films, with 246 props and 6,480 asks, some made during a replay. Every notice, debt, count of seconds, mark and blame on a ticket matched a model of the tickets' rules, and every throw had a fitting excuse. At 4,082 moments that were cranked back to, the shapes drawn, the card and the counts were the same again.
- Clicks, taps and double taps; a pinch whose fingers meet; keys under Help, with capitals and on the number pad; Help opened with a hand on the crank; and windows from 1x1 to 3000x100.
- 2,000 props on one victim, and 4,900 asks in a film of 200 props. Nothing panicked.

I didn't try another browser, a real phone or a screen reader.

### Bugs

Each begins on a fresh page at 1280x800.

**1. A double click can say "Too late!" and take the precaution anyway.**
- Input: press 1 at 0:00.6. Click the goat, at (868, 343), at 0:11.3 and 0:11.5, which are either side of its getting home. Press 1 at 0:12.0.
- Right answer: "Too late!" and a loose goat, as after the first click alone. The ticket and README.md say that a double click counts as one click, and Help says "Asking twice within half a second counts as asking once."
- What it did: the page said only "Too late!", but the goat was tied. Ticket 2 read "Thrown by a bee, a goat, your stake, a ladder and a loose plank", and I had bought a second. Clicks on the bench at 0:13.7 and 0:13.9 likewise post a sentry under "Too late!".

**2. A double click on someone during a replay can flatten someone else too.**
- Input: play to 0:12.0, and crank back to 0:00.4. Click the Baker, at (165, 400), twice, 0.15 seconds apart.
- Right answer: only the Baker is hit, as when the same clicks are made at 0:00.4 with no replay. README.md says that both halves of a double click are aimed at the frame that the first one saw, so the second can't find whatever is there once a replay has cut to its end. It says so under "Calling one off", so the owner may want it for precautions alone.
- What it did: a pie landed on the Baker, and a piano on the Sailor.

### For the owner to decide

README.md gives both of these.

- **"Called off!" can be on show while the precaution is in place.** Press 7 three times, 0.7 seconds apart. The goat is tied again, but the notice stays for over a second more. Taking one gets no notice, so "Called off!" is also the last notice that a screen reader is given. Should taking it again replace the notice?
- **Clicks and asks have no limit.** With no GPU, a frame took 180 ms under 500 wrecks and 750 ms under 2,000, and was quick again once they were paid for. 4,900 asks took about 120 MB. Ordinary play comes nowhere near either.
