# The Average Bean

A game about how your eye sums up a crowd. A rake turns up 256 drying coffee beans for a few seconds. You then color one bean to match their average, by dragging on the pad or with the two sliders (arrow keys and Enter work too). The beans sort themselves around the answer, and you can pick out the large, dark, central or clustered ones to see where they lay.

After eight batches, **Your eye** estimates how much weight you gave to each of those kinds. More batches narrow the ranges. Your batches are kept in your browser, and nothing is sent anywhere.

    stet run --watch    # serves it at http://127.0.0.1:8080
    stet test           # needs Node 22.15 or later, and Chromium
    stet prove
    stet release        # writes the site to site/dist

It's written in Stet, whose pages are experimental. It has been tried only in Chromium.

## The rules, and how each is checked

**Every bean is fully visible.**
- Proved: in any batch, each bean's circle is on the patio and overlaps no other. For two seconds of the look's timeline, every bean is face up and the rake is away.
- Only tested: that the canvas paints each bean inside its circle and in its own color, that the whole patio is in the window, and that the sorted beans don't overlap. Beans do cross while they fly to their seats, and the rake passes over them.

**Every bean counts exactly once toward the average, whatever its size.**
- Proved: a batch's average is the plain mean of its beans' colors, to the nearest 0.0001 in each coordinate.
- Only tested: that this is the color that the page shows, and that the dials can reach it.

**The average and the error use the same perceptual color space,** which is Oklab.
- Proved: no color has less total squared error against a set of beans than their average has, and the squared error between two colors is zero only if they're the same.
- Only tested: turning that into the points that are shown (black to white is 100), and into a screen's colors.

**Batches vary size and color independently before either is blamed.**
- Proved: over the eight recipes, the large beans lean toward each of four colors once with a strong contrast and once with a weak one. On each dial, the leans of the large, central and clustered beans, the whole batch's lean and the contrast are all uncorrelated. The recipe that's chosen next is always one that has been played least.
- Proved: there are no findings until every recipe has been played, and the large beans have been measured as darker, paler, greener and browner than the small ones in at least one batch each. A finding counts as a clear pull exactly when its range leaves out a fair share.
- Only tested: that dealt beans follow their recipe, measuring them, and the estimates and ranges themselves. Simulated players with known biases are measured correctly, and a fair but unsteady one is wrongly blamed in at most 7% of the simulated harvests that get a report.

**An eye is judged only if the mixes have followed the batches.** A dial's *reach* is how far your hand turns it, as a fraction of the way from its start to the color that you saw. The rule for "enough" is that **each dial's fitted reach is more than a tenth, and more than twice its standard error.** Until then no kind gets a verdict or a share, and the report says why and what to do. The fit takes in every saved batch, so after many careless ones, **Start over** is the quickest way to a narrow range.
- Proved: there are no findings if every mix was the same color.
- Only tested: the rule itself, on mixes that are random, that go backward, that barely move or that leave one dial alone, and that the page shows no verdict or share when there are no findings.

**A steady habit of stopping short or overshooting doesn't change a share,** though it may widen the range. The habit may differ between the dials.
- Only tested, with simulated players. With no wobble, reaches from 0.25 to 3 move no share by more than 2 points. With a wobble of 3% on one dial or both, and reaches from 0.4 to 1.8, at least 98% of the ranges hold the true share.

Page tests play the game by pointer, touch and keyboard, and read back the figures, the gauges and the canvas's pixels.

## Decisions that the brief left open

- **Independence is across batches.** Within one batch, the large beans differ in color from the small ones on purpose. Otherwise, favoring them would leave no trace in a guess.
- **Bean colors lie on one flat sheet in Oklab,** so two dials are enough to mix any average. A batch's colors form a ring on it, so the average is seldom any bean's color.
- **Each kind is half of a batch.** Dark means darker than the median bean, central means within a circle that has about half of the patio's area, and clustered means in one of eight heaps.
- **The estimate is a least-squares fit** of your mixes to the true averages and the four gaps in color between those halves. Each dial has its own reach and its own steady offset, so neither is blamed on a bean. Its wobble is judged separately too.
- **A dial that's at an end is left out of the fit** for that batch, since the hand may have meant to go further. The batch keeps its points. A hand that often hits the ends may need a second harvest to get a report.
- **A range is a 99% interval for one reading of one kind.** Reading the report after every batch gives chance more tries, and "A hint" needs only two thirds of the evidence. With an unsteady hand, one harvest often can't tell.
- **A reload drops the batch in play,** and deals a new one. A look pauses while its tab is hidden. With reduced motion there's no rake, and the beans show for two seconds.

## The code

It's all in site/src.

| Part | Files |
|-|-|
| Color | shade, mix |
| Dealing a batch | patio, scatter, recipe, dye, batch, traits |
| Judging an eye | notebook, regression, weighing, findings, and their words in feedback and summary |
| Motion | rake, wheel, pose |
| State | game, luck |
| The canvas | stage, paint_patio, paint_beans |
| Other views | app, welcome, mixer, reveal, color_map, report, balance, history |

The page uses Stet's look and its dialog widget. It leaves out widgets/tabs, since the buttons for the kinds of bean filter one picture and don't switch panels. It leaves out extra/data_table, since past batches are a row of swatches, and widgets/shortcuts, since the only keys are the controls' own.
