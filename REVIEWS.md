# Reviews

## 2027-01-09, after "Keep my designs"

I found one bug, in a collector's advice.

### Bug: a collector blames only a pigment while the shape is wrong

- **Input.** In a new game, pair Selene and Marigold, and then two of their young, until a nymph shows an azure moon in front and gold *rays* in back, both upright. Feed it 2 azure and no gold, let it emerge, and show it to Odile.
- **Right answer.** She says that the shape is wrong, and names no pigment. She wants a wash, so about half of this ground is bare glass that no meal can stain. README.md says that "a pigment that's wrong as well goes unmentioned until the shape and the angle are right".
- **What it did.** It gave 35%, with this one remark: "Low down, I see yellow where I want amber. It needs more gold." The dots are right, but no word is said of the shape. A player who raises the same nymph with the gold is refused again, and only then hears of it.
- **How often.** Take a regular's recipe, change one pattern, and try every diet: 161 of those 3,430 are blamed on pigments alone. At Odile's request, so are 41 of the 216 that I tried with a wrong pattern, with any tints, either unfed or on her meals. In the case above, README.md's three listed rules are followed to the letter. It's the promise after them that fails.

### For the owner to decide

1. **"Keep my designs" loses most late designs.** I sketched and lit all eight regulars' winners, and started over with the box ticked. Only Odile's came along. The question named the other seven truly, but they're gone for good, and the ticket asks for the designs with no exception. This is README.md's open question.
2. **Two slow taps on "Start over" can erase a game.** On a 390 by 844 phone, with ten windows lit and no designs, "Let them all go" opens partly over that button. A second tap on the same spot after 450 ms erased the game, which can't be undone. One within 350 ms did nothing. The two buttons overlapped at three other phone sizes too.
3. **Wrong tints can pass for a wrong shape,** as README.md says. Of 71 refusals at Odile's request with both patterns right, 21 blamed the shape and no pigment, which sends the player after the wrong gene.

### What else I tried, and found sound

I drove the built page in Chromium, and ran the rules from tests that I didn't commit.

- **Proved rules, in the page:** 800 nymphs each had one copy of every gene from each parent, at even odds. Eight designs were each refused for a wrong damselfly and lit by the right one, which changed no damselfly and no collector's window.
- **Advice:** in 14,203 refusals with only the meals wrong, over 60 requests and many designs, none blamed the shape or sent a pigment the wrong way. The wild stock can give the first 2,000 requests' traits.
- **Titles,** through a reload and starting over: 40 and 41 emoji, Unicode spaces, markup, control characters and half a surrogate pair. One zero-width space is accepted, and looks blank.
- **Saves:** full storage, a save cut short, a killed browser just after starting over, and "Call back" after another tab had started over. Starting over leaves an unreadable save and its warning in place, until the first move.
- **Doing things twice:** quick double clicks on pairing, releasing, discarding and starting over, and eight releases in a row.
- **Size:** with 1,000 damselflies and 60 windows, every step took under 2 s. With 9,000 at home and 200 windows, the gallery took 5 s to open and the light table 16 s.

## 2027-01-09, a second look

I found two bugs. The first is close kin to the one above, which is still open.

### Bug 1: a verdict asks for a pigment when the tints and meals are exactly right

- **Input.** Once Vega has come, at request 4, keep and aim at an azure orb in front and a rose wash in back, both upright, with 1 azure and 4 rose. Pair Marigold and Vega, and then two of their young, until a nymph has those traits but a *halo* in back. Feed it until the pond says "It has had your design's meals", let it emerge, and hold it up.
- **Right answer.** The shape is wrong, and no pigment is named. Only the pattern differs, and it leaves a ring of bare glass that no meal can stain. README.md says that a pigment goes unmentioned until the shape is right.
- **What it did.** It gave 63%, with this one remark: "In the middle, I see blue where I want indigo. It needs more rose." The nymph was full, on just the meals that the page had asked for.
- **How often.** Of the first 100 travelers, 40 want a wash or a halo. Shown their own recipe with the one swapped for the other, 13 blame only pigments, starting with requests 17, 22 and 24. No other change of one pattern did that, in 1,080 showings. The bug above needs a wrong meal or tint as well, so try a fix on both.

### Bug 2: with high contrast on, wrong genes are marked as right, and leans can't be seen

- **Input.** Turn on forced colors, as Windows' contrast themes do. I used Chromium's emulation. At request 7, open the recipe and put Zephyr on the light table. Then go to the drawing board.
- **Right answer.** Her sail isn't marked as the orb that's wanted, her leans can be read, and the board shows what's chosen.
- **What it did.** Every gene that's wholly wrong has the solid border that the key calls "shows as wanted". Every lean cell is an empty box, in the recipe too. On the board, the chosen pattern, tints and lean look just like the others.

### For the owner to decide

1. **The newcomer's advice can send them the long way round.**
   - Pair Marigold and Ember, who have no moon. It says that "hidden copies can show in their young", and says it again for the next generation. It never mentions Selene again, though the forecast does say that the moon is lacking.
   - Raise Saffron to the recipe, and then a like nymph, Juniper, on 5 azure. It says to show Juniper "or if it's too pale, breed another", even after she's refused. Saffron would have won.
2. **If the browser's graphics process restarts, the pictures go blank.** I crashed it on purpose. Leaving the room and coming back repainted the damselflies, but the collector's emblem stayed empty. Nothing was lost.
3. **On a small screen, a refusal opens scrolled to its end.** With three remarks at 360 by 640, the top halves of both pictures and two of the three pins were out of sight. At 568 by 320, both pictures were. Scrolling up shows them.
4. **A collector can make the same remark twice,** word for word, at two pins. That happened in 7 of those 1,080 showings, and in 86 of 1,488 like them for designs that a new game can keep.

### What else I tried, and found sound

I drove the built page in Chromium, and ran the rules from code that I didn't commit. I tried no other browser.

- **Who's accepted:** with each regular's patterns and leans, every choice of tints on every diet passed only with the recipe's tints. None of the first 108 requests took its recipe unfed, or with a wrong pattern.
- **Leans:** I set all 25 pairs of leans against each other, on each regular's emblem. All 4,800 mismatches were refused, and none blamed a pigment. The angle came first, except that swapped leans were blamed on the shape, as README.md says.
- **Older releases:** I built the first release and the one before the drawing board, and played each to the second request. Both saves opened as the same game, took a design, and stayed gone after starting over.
- **Saves:** a tab that came back by the Back button, or from being frozen, kept another tab's meals. With storage blocked, the game plays and says that it can't save. A second unreadable save doesn't overwrite the first that was set aside.
- **Keyboard and mouse:** feeding, emerging, winning, releasing and calling back work by keyboard. Holding Enter on pairing, releasing, showing or starting over did nothing twice and answered no question. A double click on "Keep breeding" didn't reach "Pair these two" beneath it.
- **Size:** no room scrolled sideways at eight sizes from 320 to 1,201 wide, with an aim titled by 40 Ws. After 300 changes of room, the page held no more elements or listeners than after 100.
