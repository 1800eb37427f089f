# Stained Glass Damselflies

This is a game in a web page, for a player who loves color. You breed damselflies whose wings look like scattered glass when they're spread, and make a picture when all four fold over one another. Eight regular collectors ask for emblems, such as a green moon on amber, and after them travelers come without end. Each emblem that you breed lights a window in your gallery. You can also design emblems of your own, and breed toward those.

## Start the game

It's written in Stet, and serving it needs Node 22.15 or later. Run this in the project's folder, and open http://127.0.0.1:8080.

    stet run --watch

## Win the first emblem

In a new game, Odile wants a green moon on amber, and Selene and Marigold are on the light table. Neither has that picture, but between them they have its genes.

1. Press **Pair these two**. Eight nymphs hatch in the pond.
2. Choose a nymph's card, and press **Let it emerge**. Then do the same for one more. They become Opal and Wren. Any two will do, but those with the most green dots are quickest.
3. Go back to the **Light table**, where they now are, and press **Pair these two**.
4. Look for a line above the pond such as "Nymph 3 has all six traits!" Until it says that of some nymph, ignore it and repeat step 3. Each nymph's chance is between 1 in 4 and 1 in 64, depending on the two that you chose.
5. Choose that nymph's card. Feed it **Blue algae** twice and **Pollen** three times, and press **Let it emerge**. It becomes Saffron.
6. Press **Show the collector**. Odile says "That's my moon!", and your first window is lit. The next collector brings you a wild damselfly, Marina.

## The rules

Each topic says which of its rules are proved, for every game, and which are only tested. [The next section](#what-the-proofs-and-tests-cover) says where the proofs stop.

A *move* is anything that you do to the saved game, such as pairing, feeding or keeping a design. Starting over isn't one. A damselfly is *at home* unless it has been released.

### Genes and wings

The front wings and the back wings each have three genes, which show as six *traits*. One *pattern* hides another, *tints* mix, and *leans*, which set the angle at which the folded wings rest, add up. The field guide shows them all.

These rules are proved.

- **Overlapping panes only remove light.** At every spot, the folded picture is the lamp's light multiplied by the glass of the four panes. In each of red, green and blue, it's no brighter than any one of them.
- **The picture comes from the actual wings.** The only way to make a picture is to fold wings, and the only way to make wings is to grow them from genes and meals. Each pair has the dominant pattern and the summed lean of its own genes. In every shard, its two wings hold the stain of both copies of the tint gene and no more, and both copies darken the picture wherever the pattern lies.

### Breeding and feeding

At the light table you fold and spread wings, read genes and choose a pair. In the pond you raise their nymphs.

These rules are proved.

- **The light table always has two different damselflies on it.** Choosing one that's at home puts it there, so any two can pair, even siblings.
- **Each offspring has exactly one copy of every gene from each parent.** That holds for every nymph and bred adult, and every child that the rule allows can hatch. A clutch has eight eggs, and each copy in each egg is chosen by its own coin toss.
- **Nymphs hatch unfed,** so meals aren't inherited. Each emerges at most once, as an adult with its own genes, meals and parents, which never change. Those that haven't emerged swim off at the next pairing.
- **A meal goes to one nymph and one pigment.** It deepens the stain that a tint gene makes of that pigment, and changes no other. A nymph eats it exactly when it has had fewer than five meals and has a gene for that pigment.
- **Only a release sends a damselfly away,** so parents live on, and a wild one can't be released. No move but emerging or a collector's gift adds one.

These rules are only tested.

- Nymphs show their genes.
- A released damselfly can be called back for ten seconds, or until a reload.

### Collectors

A collector who's shown a damselfly either lights a window with its portrait, or dots the places that miss and says why. Either way, you keep the damselfly.

These rules are proved.

- **Collectors judge the folded picture alone.** The judge is given the emblem and the picture of the wings that the damselfly's own genes and meals grow. It compares them at a fixed grid of spots, and lists a spot exactly when red, green or blue is off by more than 26 of 255 there. A damselfly is accepted exactly when no spot is listed, and the likeness is 100% only then.
- **Every emblem has a recipe that works.** An emblem is the folded picture of an imagined damselfly. One that shows the same traits, and ate the same meals, is accepted whatever genes it hides.
- **A move lights a window only when its collector accepts the damselfly,** whatever the gallery held before, and no move puts one out. The next collector's gift joins your stock as it's lit.

These rules are only tested.

- Each regular after the first brings a wild damselfly, with a gene that their emblem needs. Travelers ask for no new genes. For the first 200 collectors, the wild stock has every gene that the emblem needs, and its meals can be fed.
- The regulars' emblems take several generations. Each needs feeding, no child of two wild damselflies has all its traits, and a simple simulated player wins it in 2 to 12 clutches. A traveler may be met in one clutch, or by an earlier winner.

### What a collector blames

A collector makes up to three remarks. Each points at a spot that misses, and says what's seen and wanted there. Two pictures can't always tell what caused a miss, so the blame goes by the first of these steps that applies. A remark that sets wing against empty air always blames the angle, and comes first.

1. The shape is "wrong, or out of place" if the remarks would ask for both more and less of one pigment. So it is if one of them sets ivory, their word for bare glass, against another color of glass, either way round.
2. If a remark blames the angle, the others say to get that right first.
3. If any dot sets bare glass against stained, even one that got no remark, the remarks give way to one that points at such a dot and blames the shape. Here bare glass goes by its color, and not by its name.
4. Otherwise the remarks name the pigments to change.

It's proved that **the remarks come from the two pictures alone, and don't contradict each other.** In one visit they never ask for both more and less of a pigment, or blame a pigment along with the shape or the angle. A remark that sets ivory against another color never blames a pigment. No pigment is named while any dot has glass in both pictures, and the color of bare glass in just one.

The rest is only tested, including which spots they pick, what they call the colors, and their words, dots, pins and any likeness below 100%. A regular's recipe is blamed on its shape if only one pattern is changed, on its angle if only one lean is, and on pigments if only its meals are.

The blame has these limits.

- A pigment that's wrong as well goes unmentioned while the pictures show a wrong shape or angle.
- A wrong pattern that sets no bare glass against stained, such as a wrong figure on a wash, can pass for a wrong pigment.
- Wrong tints can pass for a wrong shape, when one part of the picture needs more of a pigment and another needs less.
- Only the outline shows a wrong angle. So if the eclipse's front and back leans are swapped, the shape is blamed.
- Two pins can have the same words.

### The recipe and the advice

These rules are only tested.

- If you'd rather not work an emblem out by eye, "Show the recipe" gives its genes and meals, and marks your stock against them. All six traits are marked as shown just when a damselfly has the recipe's.
- The light table gives a pair's odds, which agree with hatching all 4,096 possible eggs. Its forecast says that they lack a lean just when no two of their copies add up to it, so a left and a right count as upright.
- Until the first window is lit, a line of advice gives the next step, so long as the recipe is open. While any damselfly at home would be accepted, the advice is just to show the newest of those.
- If no nymph of the clutch, emerged or not, has a copy of a gene that the recipe needs, the advice names that gene and a damselfly at home who has it, in place of its words on hidden copies and pairing.

### The drawing board

At the drawing board you *sketch* a pattern, two tints and a lean for each pair of wings, and up to five meals. You can *keep* the sketch as a design, *aim* at a design as you breed, and *hold up* an adult to your aim.

These rules are proved.

- **A sketch is true to life.** A damselfly with its traits and meals has exactly its picture, whatever genes it hides. Its meals are only of pigments that it has, so a change of tint drops any others. A sketch of an adult or a nymph has the traits that it shows, and its meals of each pigment that it has a gene for.
- **A sketch is kept exactly when** your wild damselflies carry its genes, its trimmed title has 1 to 40 characters, and you have fewer than 24 designs, none with the same traits and meals. Two may have the same title. Characters are Unicode code points, so one emoji may count as several. A refusal changes nothing.
- **Your wild damselflies carry every gene that a design needs,** whatever moves follow. No sketch is refused for a trait that their genes could show.
- **The aim is one unlit design, and the recipe is shut meanwhile.** It changes only when you aim at another, drop it, open the recipe, or light or discard that design. Dropping it leaves the recipe shut.
- **The meals that a nymph is said to need** for the aim are ones that it has the room and the genes for, and bring it to just the design's meals. It's said that it can't have them only if no meals would. A meal that did nothing to its wings only takes up room.
- **Holding a damselfly up lights the aim exactly when** it's at home and a collector would accept it for that emblem. No move lights a design in any other way.
- **No move changes a design except to light it,** and only discarding it takes it or its window away. So the window outlasts the damselfly's release.
- **Nothing done with a design changes a damselfly, a nymph, the light table or the collectors' gallery.** So no collector moves on, and no gift comes.

These rules are only tested.

- The board offers a pattern or a tint if a wild damselfly carries it in that pair, hidden or not. It offers a lean if two such copies add up to it, even one taken twice. Whatever it offers can be bred from the wild stock, and lit.
- A new board has Selene's traits and no meals. "Sketch this" is on the light table, in the pond and under each lit window, and a design can be copied to the board too.
- Sketching isn't a move, so the sketch isn't saved, and it's never judged against a collector's emblem. A refusal to keep it says why, and leaves it in place.
- Every room shows the aim. The gene marks, the odds, the forecast and the "Closest" order follow it. The pond speaks only of meals, so a nymph with the wrong traits is still told which it needs.
- A damselfly that's held up gets the verdict that a collector would give. If it passes, its own portrait hangs under the design's title, apart from the collectors' windows.

### Starting over

"Start over" is in the gallery. If you have any designs, its question has a box, "Keep my designs".

These rules are proved.

- **Apart from its designs, the game after starting over is just a new game.** If you don't keep them, it's exactly a new game.
- **If you keep them, just those whose genes Selene, Marigold and Ember carry come along.** Those that need a gift stay behind, and the list of designs that will be lost has just those.
- **A design that comes along has the same title, traits, meals and picture.** They arrive in their order, unlit and with no aim. They count toward the 24, and can't be kept twice.

These rules are only tested.

- A new game can't breed a heart, a tide or any lean but upright, for example, so those need a gift.
- The box is ticked each time that the question opens, even if every design needs a gift. While it's ticked, the question names each design that will be lost, and a trait of it that can't be bred. While it's unticked, the question says that all will be lost.
- Backing out changes nothing. Accepting heeds the box and clears the board. If the box was ticked, the page says how many designs came along, even if that's 0.

### Dialogs and screens

These rules are only tested.

- The page asks before you start over, discard a design, or pair while a fed nymph is in the pond. Two taps or clicks on one spot never accept, however slow, since the accepting button is in the other half of the window from the first press.
- A verdict or the "Start over?" question opens at its top, however short the screen. The focus is on the button that closes it, so Enter does that at once, as Escape does.
- Every room fits a phone, and the drawing board and starting over work by keyboard alone.
- In a dark or a light contrast theme, every room tells all that it does in ordinary colors. Pictures, swatches and drops of pigment keep their colors. A chosen damselfly, nymph or trait has a thick border. A gene that shows as wanted has a solid border, and a wrong one has none.

### Saving

Each save is checked for these things as it's read, and every move is proved to keep them true.

- Each bred damselfly and nymph has its parents' genes. A damselfly comes after its parents in the stud book, and is of the next generation.
- Each nymph that has emerged is its own adult in the book.
- No wild damselfly is released, and the two on the light table are at home.
- Each window's damselfly is in the stud book, whether the window is a collector's or a design's.
- The designs keep the drawing board's rules on genes, meals, titles, number and duplicates, and the aim keeps its rule too.

These rules are only tested.

- The game is saved in the browser as you go, with its designs, aim and windows, in a storage area that outlasts a crash. Play goes on while storage is full.
- If a save can't be read or fails a check, the page says so. It gives the game that an earlier release saved if there is one, or else a new game. The next move sets the refused text aside under `game.unread`.
- A saved window is trusted, so a release that changes an emblem, the glass or the judge costs nobody their game. If its damselfly wouldn't pass today, it stays lit with that damselfly's own picture, and play goes on from the next collector.
- A save's wild damselflies aren't compared with the real ones, since a forger cheats only themselves. A nymph's meal of a pigment that it has no gene for is kept too, since the first release could save that from two tabs. It does nothing to the wings.
- A game that an earlier release saved is played on from, and its text is left in `:local`. From the first move on, that release and this one no longer see each other's moves.
- Pairing, feeding, emerging, releasing, keeping, discarding, holding up and starting over are refused, with a notice, if the game has changed since you saw it, as it may in another tab. Aiming and dropping the aim can be undone, so they're made on the newest game. Aiming does nothing if that design has since been lit or discarded.
- Each tab has its own sketch. If another tab starts over, this tab's sketch stays, and can be kept only if the new stock can give it.

## What the proofs and tests cover

The proofs stop at these points.

- They're about calls that return. No move can overflow or index out of range in game.stet, clutch.stet, stud_book.stet or designs.stet, but nothing proves that the geometry, the judge or a view never panics.
- They take as given the outlines of the shards and patterns, which of those a spot is inside, the color of unstained glass, which colors count as bare, and the color that a diet gives one copy of a tint. Those are only tested, as is that the grid of spots covers a wing at every angle.
- They're about moves in one game, and the game that starting over gives. That the page saves each move, and replaces the game only when you start over, is only tested.
- They say nothing of what's drawn or written on the page. Tests read the words back, and compare pixels with the rules, away from the veins, for every kind of picture and for the downloaded file.
- They trust the browser's random numbers to be even. That the page pairs only with eggs from those coin tosses rests on Stet's model of a page, which is experimental.

The game has these limits too.

- It has been tried only in Chromium, and its contrast themes only in Chromium's emulation of them. No test crashes the browser.
- The emblem can stay blank after the browser's graphics process crashes. Nothing is lost.
- The release before the drawing board doesn't know about designs, so a move in it drops them from the save.

## The code

    stet test             # runs the tests, and those of the page need Chromium
    stet test --scripts   # also runs the scripts in test/, which need Python 3.10
    stet prove            # proves the claims
    stet release          # writes the site to site/dist

| Where | What it has |
|-|-|
| site/src/app.stet, studio.stet | These are the page's frame and its state. |
| site/src/rules/ | The rules have no vars or views. Start with wings.stet and picture.stet. The moves are in game.stet, which builds on stud_book.stet, clutch.stet and designs.stet. A verdict comes from judge.stet, its blame from remarks.stet and its sentences from wording.stet. |
| site/src/paint/ | This draws on 2D canvases. |
| site/src/views/ | These are the four rooms, the dialogs, and the small views that they share. Read two_taps.stet before you write a question. |
| site/src/*.tests | These test topics that cross the rooms: the advice, saving, two tabs, phones and the keyboard. Other tests are beside the code that they check. |
| test/ | These scripts check the contrast themes in the built site, since Stet's page tests can't turn those on. |
| saved/, proofs/ | Stet keeps the layout of a saved game here, and a proof that was slow to find. |

The tests share their helpers. Steps on the page are in site/src/steps.tests. In rules/, games are in samples.tests, saves and forgeries are in sample_saves.tests, and a simulated player is in campaign.tests. In paint/, checks of pictures are in pixels.tests and downloads.tests.

The page uses Stet's look, tabs, dialogs, toasts, tooltips and icons. It leaves out extra/data_table, since a gene card is a fixed label of six cells with nothing to sort or filter, and widgets/shortcuts, since it has no keys beyond those of its ordinary controls. The board uses the browser's radio buttons and not widgets/menus, whose select would hide the pictures that a player is choosing among.
