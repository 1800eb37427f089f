# Stained Glass Damselflies

A game in a web page. You breed damselflies whose wings look like scattered glass when they're spread, and make a picture when all four fold over one another. Eight collectors ask for emblems, such as a green moon on amber, and after them travelers come without end. You can also design emblems of your own, and breed toward those.

It's written in Stet, whose pages are experimental, and it has been tried only in Chromium.

    stet run --watch    # serves it at http://127.0.0.1:8080, and needs Node 22.15 or later
    stet test           # the page tests need Chromium, and --scripts needs Python 3.10 too
    stet prove
    stet release        # writes the site to site/dist

## How to play

1. At the **light table**, choose two damselflies. Fold and spread their wings, read their genes, and pair them.
2. In the **pond**, pick from their eight nymphs. Feed one up to five meals to deepen its tints, and let it emerge.
3. **Show the collector**, who either dots the places that miss and says why, or lights a window in your **gallery**.

The front wings and the back wings each have three genes. One *pattern* hides another, *tints* mix, and *leans*, which set the angle at which the folded wings rest, add up. The field guide shows them all. If you'd rather not work an emblem out by eye, "Show the recipe" gives its genes and meals, and marks your stock against them. The game is saved in the browser as you go, where it outlasts a crash.

In a dark or a light contrast theme, every room tells all that it does in ordinary colors. Pictures, swatches and drops of pigment keep their colors. A chosen damselfly, nymph or trait has a thick border. A gene that shows as wanted has a solid border, and a wrong one has none.

Until the first window is lit, a line of advice gives the next step, so long as the recipe is open. While any damselfly at home would be accepted, the advice is just to show it, or the newest if there are several. If no nymph of the clutch, emerged or not, has a copy of a gene that the recipe needs, it names that gene and a damselfly at home who has it, in place of its words on hidden copies and pairing.

## The drawing board

The fourth room is for emblems of your own.

- **Sketch.** Choose a pattern, two tints and a lean for each pair of wings, and up to five meals. The board offers a pattern or a tint if a wild damselfly carries it in that pair, hidden or not, and a lean if two such copies add up to it, even one taken twice. Meals are only of pigments that the sketch has, and a change of tint drops any others. "Sketch this" copies what an adult or a nymph shows and has eaten. A sketch is never judged against a collector's emblem.
- **Keep** a sketch as a design, under a title of 1 to 40 characters once trimmed. A game holds up to 24, and no two with the same traits and meals. A refusal says why, and leaves the sketch in place. A design never changes, but can be copied to the board, or discarded after a question.
- **Aim** at one unlit design, which shuts the recipe. The gene marks, the odds, the forecast and the "Closest" order follow it, every room shows it, and the pond says which meals each nymph still needs for it. The aim ends when you drop it, open the recipe, or light or discard that design. Satisfying the collector leaves it alone.
- **Hold up** an adult that's at home to the aim, for the verdict that a collector would give. If it passes, its own portrait hangs in the gallery under the design's title, apart from the collectors' windows. No collector moves on, and no gift comes. The window outlasts the damselfly's release, and comes down only if its design is discarded, or you start over.

Designs, the aim and their windows are saved.

## Starting over

"Start over", in the gallery, asks first, and backing out changes nothing. It gives a new game and clears the board. If you have any designs, the question has a box, "Keep my designs", which is ticked each time that it opens.

- **Ticked,** your designs come along in their order, with the same titles, traits and meals, and the page says how many did. They arrive unlit and there's no aim, so each can be aimed at and lit again. They count toward the 24, and can't be kept twice.
- **A design that needs a collector's gift stays behind,** even so. A new game has only Selene, Marigold and Ember, so it can't breed a heart, a tide or any lean but upright, for example. The question names each such design, and a trait that can't be bred, before you accept.
- **Unticked,** all your designs are lost, and the question says so.

Two taps or clicks on one spot never start over, however slow. The button that accepts is in the other half of the window from the press that opened the question. The same goes for discarding a design, and for pairing while a fed nymph is in the pond.

## What a collector blames

A collector makes up to three remarks. Each points at a spot that misses, and says what's seen and wanted there. Two pictures can't always tell what caused a miss, so they go by these rules:

- **The angle** is wrong if a remark sets wing against empty air. That remark comes first.
- **The shape** is "wrong, or out of place" if the remarks would otherwise ask for both more and less of one pigment, or if one sets bare glass, which they call ivory, against stained glass, either way round.
- **Pigments** are named only if neither is wrong. If just the angle is, the other remarks say to get that right first.
- **Every dot counts,** and not just those that get a remark. If the remarks would name a pigment while any dot sets bare glass against stained, they give way to one remark that points at such a dot and blames the shape.

So a pigment that's wrong as well goes unmentioned while the pictures show a wrong shape or angle. But a wrong pattern that sets no bare glass against stained, such as a wrong figure on a wash, can still pass for a wrong pigment. And wrong tints can pass for a wrong shape, when one part of the picture needs more of a pigment and another needs less.

## The rules that it keeps

### Proved

A *move* is anything that you do to the saved game, such as pairing, feeding or keeping a design. Starting over isn't one, and has the last two rules to itself.

- **Overlapping panes only remove light.** At every spot, the folded picture is the lamp's light multiplied by the glass of the four panes, and in each of red, green and blue it's no brighter than any one of them.
- **The picture comes from the actual wings.** The only way to make a picture is to fold wings, and the only way to make wings is to grow them from genes and meals. Each pair has the dominant pattern and the summed lean of its own genes. In every shard its two wings hold the stain of both copies of the tint gene and no more, and both copies darken the picture wherever the pattern lies.
- **Each offspring has exactly one copy of every gene from each parent.** That holds for every nymph and every bred adult in a game, and every child that the rule allows can hatch. A clutch has eight eggs, and each copy in each egg is chosen by its own coin toss.
- **Collectors judge the folded picture alone.** The judge is given two pictures and nothing else, and compares them at a fixed grid of spots. It lists a spot exactly when red, green or blue is off by more than 26 of 255 there, and a damselfly is accepted exactly when no spot is listed. The likeness is 100% only then. A damselfly is judged on the wings that its own genes and meals grow.
- **A collector's advice doesn't contradict itself.** Their remarks, like their verdict, come from the two pictures alone. In one visit they never ask for both more and less of a pigment, or blame a pigment along with the shape or the angle. A remark that sets ivory against another color never blames a pigment, and they name no pigment at all while any dot has glass in both pictures, and the color of bare glass in just one. That goes for designs too. That they then blame the shape, and point at such a dot, is only tested. A wrong pattern that shows no such dot can still be blamed on a pigment.
- **The recipe works.** A damselfly that shows an emblem's patterns, tints and leans, and ate its meals, is accepted, whatever genes it hides.
- **A move lights a window only when its collector accepts the damselfly,** whatever the gallery held before, and no move puts one out. The next collector's gift joins your stock as it's lit.
- **A meal goes to one nymph and one pigment.** It deepens the stain that a tint gene makes of that pigment, and changes no other. A nymph eats it exactly when it has had fewer than five and has a gene for that pigment. Nymphs hatch unfed, and each emerges at most once, as an adult with its own genes, meals and parents. Those never change.
- **A wild damselfly can't be released.** No move but a release sends a damselfly away, and none but emerging or a gift adds one.
- **The light table always has two different damselflies on it.** Choosing one that's at home, meaning not released, puts it there.
- **Your wild damselflies carry every gene that a design needs,** whatever moves follow, and its meals are only of its own pigments. No sketch is refused for a trait that their genes could show. That pairings can bring those genes together is only tested.
- **A design is true to life.** A damselfly with its traits and meals has exactly its picture, whatever genes it hides. A sketch of an adult or a nymph has the traits that it shows, and its meals of each pigment that it has a gene for.
- **A sketch is kept exactly when** your wild damselflies carry its genes, its trimmed title has 1 to 40 characters, and you have fewer than 24 designs, none with the same traits and meals. A refusal changes nothing. No move changes a design except to light it, and only discarding it takes it or its window away.
- **Nothing done with a design changes a damselfly, a nymph, the light table or the collectors' gallery.** That covers keeping, discarding, aiming, dropping the aim and holding up. Sketching isn't a move, and that it saves nothing is only tested.
- **A move lights a design only for a damselfly whose folded picture passes.** Holding one up lights the aim exactly when it's at home and a collector would accept it for that emblem.
- **The aim is one unlit design, and the recipe is shut meanwhile.** It changes only when you aim at another, drop it, open the recipe, or light or discard that design.
- **The meals that a nymph is said to need** are ones that it has the room and the genes for, and bring it to just the design's meals. It's said that it can't have them only if no meals would. The wording is only tested.
- **A design that comes along when you start over has the same title and exactly the same picture.** If you keep your designs, just those whose genes Selene, Marigold and Ember carry come along, in their order, unlit and with no aim. The list of designs that will be lost has all the others, and only those. That the question shows that list, and names the right trait for each, is only tested.
- **Apart from its designs, the game after starting over is just a new game.** If you don't keep them, it's exactly a new game.

### Where the proofs stop

- They're about calls that return. No move can overflow or index out of range in game.stet or designs.stet, but nothing proves that the geometry, the judge or a view never panics.
- They take as given the outlines of the shards and patterns, which of those a spot is inside, the color of unstained glass, which colors count as bare, and the color that a diet gives one copy of a tint. Those are only tested.
- They don't cover which spots a collector remarks on, what they call the colors there, their wording, or any likeness below 100%. Those are only tested too.
- They're about moves in one game, and the game that starting over gives. That the page saves them, makes each on the game that you saw, replaces the game only when you start over, and heeds the box when it does, is only tested.
- They say nothing of what's drawn, and they trust the browser's random numbers to be even.
- That the page pairs only with eggs from those coin tosses rests on Stet's model of a page, which is experimental.

### Checked as a save is read

A save is refused if it can't be read, or if any of these is false. The page says so, and gives a new game, or the one that an earlier release saved if there is one. The next move sets the refused text aside under `game.unread`. Every move is proved to keep these true.

- Each bred damselfly and nymph has its parents' genes. A damselfly comes after its parents in the stud book, and is of the next generation.
- Each nymph that has emerged is its own adult in the book.
- No wild damselfly is released, and the two on the light table are at home.
- Each window's damselfly is in the stud book, whether the window is a collector's or a design's.
- The wild stock can give every trait of every design, and its meals are of its own pigments.
- There are at most 24 designs, no two alike, with titles of 1 to 40 characters.
- The aim is an unlit design, and the recipe is shut while there is one.

A saved gallery is trusted, so that a release which changes an emblem, the glass or the judge costs nobody their game. A window whose damselfly wouldn't pass today stays lit, and shows the picture of that damselfly's own wings. Play goes on from the next collector. A design's window is trusted in the same way. Nor are a save's wild damselflies compared with the real ones. A forger cheats only themselves.

### Only tested

- The canvas shows the picture that's judged. Tests compare pixels with the rules, away from the veins, for the light table both spread and folded, the perches, the emblem, a nymph's wing pads, a new adult, both verdicts, the gallery, the board, a design, the aim, the field guide and the downloaded file.
- A collector's words, dots, pins and percentage, and which pigments they blame. A regular's recipe is blamed on its shape if only one pattern is changed, on its angle if only one lean is, and on pigments if only its meals are.
- The grid of spots covers a wing at every angle that it can rest at.
- The six marks on a gene card agree with the recipe that's proved to work.
- The newcomer's advice. On drawn pairings, meals and releases, it names just the genes that a clutch lacks, and the newest damselfly that Odile would take.
- The odds at the light table, which are compared with hatching all 4,096 possible eggs.
- The forecast says that a pair lacks a lean just when no two of their copies add up to it.
- What the board offers, and that it can be bred. A test draws sketches from those choices at each of the eight requests, breeds each from the wild stock by real moves with chosen coins, and lights it.
- The marks, odds, forecast and order follow the aim, and a damselfly that's held up gets a collector's words and dots.
- The wild stock has every gene that the open emblem needs, and its meals can be fed, for the first 200 collectors.
- The eight regulars' emblems each need feeding, and no child of two wild damselflies has all their traits. A simple simulated player wins each in 2 to 12 clutches.
- The words of the "Start over?" question, its box, backing out, the cleared board and the count of designs that came along.
- Two taps on one spot accept no question. Each is tried on five sizes of screen, scrolled to its worst place.
- Contrast themes, in Chromium's emulation and not on Windows. Scripts in test/ compare the words, marks, swatches and states of each room with how they look in ordinary colors.
- Saving, full storage, reading a save from the first release or with a window that wouldn't pass today, two tabs at once, a tab that missed another's save, a phone's width, dialogs on a short screen, the drawing board and starting over by keyboard, and the rest of the page. No test crashes the browser. One checks that the game is in the storage area that outlasts a crash.

## Where the brief was silent

- Any two different adults can pair, even siblings, and parents live on.
- Nymphs show their genes. Those that haven't emerged swim off at the next pairing.
- Meals aren't inherited, and a nymph can't be fed a pigment that it has no gene for.
- A collector takes a portrait and leaves you the damselfly. Each regular after the first brings a wild one, with a gene that their emblem needs.
- Every emblem is the folded picture of an imagined damselfly, so real wings can make it. Travelers ask for no new genes.
- "Several generations" is a promise about the eight regulars. A traveler may be met in one clutch, or by an earlier winner.
- A verdict or the "Start over?" question opens at its top, however short the screen. The focus is still on the button that closes it, so Enter does that at once, as Escape does.
- A released damselfly can be called back for ten seconds, or until a reload.
- The forecast doesn't say that a pair lacks an upright lean if they have a left and a right between them, since those cancel.
- Pairing, feeding, emerging, releasing, keeping, discarding, holding up and starting over are refused, with a notice, if the game has changed since you saw it, as it may in another tab.
- A game that an earlier release saved is played on from, and its text is left in `:local`. From the first move on, that release and this one no longer see each other's moves.
- A collector tells that wings rest at the wrong angle only by their outline. So if the eclipse's front and back leans are swapped, they say that the shape is wrong or out of place.
- A save whose nymph ate a pigment that it has no gene for is kept, since the first release could save that from two tabs, and the meal does nothing to its wings.
- The sketch on the board isn't saved, and each tab has its own. A new board has Selene's traits and no meals. If another tab starts over, this tab's sketch stays, and can be kept only if the new stock can give it.
- "Sketch this" is on the light table, in the pond and under each lit window. It leaves out a meal that did nothing to the wings, and the pond counts such a meal only as taking up room.
- A title's characters are Unicode code points, so an emoji that's made of several counts as several. Two designs may have the same title.
- The pond speaks only of meals, so a nymph with the wrong traits is still told which it needs. Its gene marks show the rest.
- Dropping the aim leaves the recipe shut. Aiming and dropping can be undone, so they're made on the newest game, but aiming does nothing if another tab has lit or discarded that design.
- The box is there even if every design needs a gift. The question then names them all, and the page says that 0 came along.
- The release before the drawing board doesn't know about designs, so a move in it drops them from the save.

## The code

| In site/src | |
|-|-|
| rules/ | Light, genes, wings, judging, designs and the game, with no vars or views. Start with wings.stet and picture.stet. |
| paint/ | The drawing, on 2D canvases |
| views/ | The light table, the pond, the gallery, the drawing board and the dialogs |
| studio.stet | The page's state |

It uses Stet's look, tabs, dialogs, toasts, tooltips and icons. It leaves out extra/data_table, since a gene card is a fixed label of six cells with nothing to sort or filter, and widgets/shortcuts, since it has no keys beyond those of its ordinary controls. The board uses the browser's radio buttons and not widgets/menus, whose select would hide the pictures that a player is choosing among.
