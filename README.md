# Stained Glass Damselflies

A game in a web page. You breed damselflies whose wings look like scattered glass when they're spread, and make a picture when all four fold over one another. Eight collectors ask for emblems, such as a green moon on amber, and after them travelers come without end.

It's written in Stet, whose pages are experimental, and it has been tried only in Chromium.

    stet run --watch    # serves it at http://127.0.0.1:8080, and needs Node 22.15 or later
    stet test           # the page tests need Chromium
    stet prove
    stet release        # writes the site to site/dist

## How to play

1. At the **light table**, choose two damselflies. Fold and spread their wings, read their genes, and pair them.
2. In the **pond**, pick from their eight nymphs. Feed one up to five meals to deepen its tints, and let it emerge.
3. **Show the collector**, who either dots the places that miss and says why, or lights a window in your **gallery**.

The front wings and the back wings each have three genes. One *pattern* hides another, *tints* mix, and *leans*, which set the angle at which the folded wings rest, add up. The field guide shows them all. If you'd rather not work an emblem out by eye, "Show the recipe" gives its genes and meals, and marks your stock against them. The game is saved in the browser as you go.

## The rules that it keeps

### Proved

- **Overlapping panes only remove light.** At every spot, the folded picture is what's left of the lamp after the four panes, and in each of red, green and blue it's no brighter than any one of them.
- **The picture comes from the actual wings.** The only way to make a picture is to fold wings, and the only way to make wings is to grow them from genes and meals. A damselfly is judged on the wings that its own genes and meals grow. Which glass those put at each spot is only tested.
- **Each offspring has exactly one copy of every gene from each parent.** That holds for every nymph and every bred adult in a game, and every child that the rule allows can hatch. That the coins are fair is only tested.
- **Collectors judge the folded picture alone.** The judge is given two pictures and nothing else, and compares them at a fixed grid of spots. It lists a spot exactly when red, green or blue is off by more than 26 of 255 there, and a damselfly is accepted exactly when no spot is listed. The likeness is 100% only then.
- **A meal goes to one nymph and one pigment,** and never lightens the stain that a tint gene makes. An adult's genes and meals never change.
- **A wild damselfly can't be released,** and the light table always has two different ones on it.

### Only tested

- The canvas shows the picture that's judged. It's drawn by multiplying the four panes together, and tests compare its pixels with the rules, away from the veins.
- A collector's words, dots, pins and percentage, and the pigments that they blame.
- The odds at the light table, which are compared with hatching all 4,096 possible eggs.
- The wild stock has every gene that the open emblem needs, for the first 200 collectors.
- The eight regulars' emblems each need feeding, and no child of two wild damselflies has all their traits. A simple simulated player wins each in 2 to 12 clutches.
- Saving, two tabs at once, a damaged or forged save, a phone's width, and the rest of the page.

## Where the brief was silent

- Any two different adults can pair, even siblings, and parents live on.
- Nymphs show their genes. Those that haven't emerged swim off at the next pairing.
- Meals aren't inherited, and a nymph can't be fed a pigment that it has no gene for.
- A collector takes a portrait and leaves you the damselfly. Each regular after the first brings a wild one, with a gene that their emblem needs.
- Every emblem is the folded picture of an imagined damselfly, so real wings can make it. Travelers ask for no new genes, so a well-stocked breeder may meet one in a single clutch.
- A save that can't be read, or that breaks the rule of inheritance, gives a new game.

## The code

| In site/src | |
|-|-|
| rules/ | Light, genes, wings, judging and the game, with no vars or views. Start with wings.stet and picture.stet. |
| paint/ | The drawing, on 2D canvases |
| views/ | The light table, the pond, the gallery and the dialogs |
| studio.stet | The page's state |

It uses Stet's look, tabs, dialogs, toasts, tooltips and icons. It leaves out extra/data_table, since a gene card is a fixed label of six cells with nothing to sort or filter, and widgets/shortcuts, since it has no keys beyond those of its ordinary controls.
