# Reviews

## 2027-01-09, after "Keep my designs"

I found one bug, in a collector's advice.

### Bug: a collector blames only a pigment while the shape is wrong

- **Input.** In a new game, pair Selene and Marigold, and then two of their young, until a nymph shows an azure moon in front and gold *rays* in back, both upright. Feed it 2 azure and no gold, let it emerge, and show it to Odile.
- **Right answer.** She says that the shape is wrong, and names no pigment. She wants a wash, so about half of this ground is bare glass that no meal can stain. README.md says that "a pigment that's wrong as well goes unmentioned until the shape and the angle are right".
- **What it did.** It gave 35%, with this one remark: "Low down, I see yellow where I want amber. It needs more gold." The dots are right, but no word is said of the shape. A player who raises the same nymph with the gold is refused again, and only then hears of it.
- **How often.** Take a regular's recipe, change one pattern, and try every diet: 161 of those 3,430 are blamed on pigments alone. At Odile's request, so are 41 of the 216 that I tried with a wrong pattern, with any tints, either unfed or on her meals. In the case above, README.md's three listed rules are followed to the letter. It's the promise after them that fails.

### For the owner to decide

1. **"Keep my designs" loses most late designs.** I sketched and lit all eight regulars' winners, and started over with the box ticked. Only Odile's came along. The question named the other seven truly, but they're gone for good, and the ticket asks for the designs with no exception. This is README.md's open question.
2. **Two slow taps on "Start over" can erase a game.** On a 390 by 844 phone, with ten windows lit and no designs, "Let them all go" opens partly over that button. A second tap on the same spot after 450 ms erased the game, which can't be undone. One within 350 ms did nothing. The two buttons overlapped at three other phone sizes too.
3. **Wrong tints can pass for a wrong shape,** as README.md says. Of 71 refusals at Odile's request with both patterns right, 21 blamed the shape and no pigment, which sends the player after the wrong gene.

### What else I tried, and found sound

I drove the built page in Chromium, and ran the rules from tests that I didn't commit.

- **Proved rules, in the page:** 800 nymphs each had one copy of every gene from each parent, at even odds. Eight designs were each refused for a wrong damselfly and lit by the right one, which changed no damselfly and no collector's window.
- **Advice:** in 14,203 refusals with only the meals wrong, over 60 requests and many designs, none blamed the shape or sent a pigment the wrong way. The wild stock can give the first 2,000 requests' traits.
- **Titles,** through a reload and starting over: 40 and 41 emoji, Unicode spaces, markup, control characters and half a surrogate pair. One zero-width space is accepted, and looks blank.
- **Saves:** full storage, a save cut short, a killed browser just after starting over, and "Call back" after another tab had started over. Starting over leaves an unreadable save and its warning in place, until the first move.
- **Doing things twice:** quick double clicks on pairing, releasing, discarding and starting over, and eight releases in a row.
- **Size:** with 1,000 damselflies and 60 windows, every step took under 2 s. With 9,000 at home and 200 windows, the gallery took 5 s to open and the light table 16 s.
