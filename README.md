# The Average Bean

A game about how your eye sums up a crowd. A rake turns up 256 drying coffee beans for a few seconds. You then color one bean to match their average, by dragging on the pad or with the two sliders (arrow keys and Enter work too). The beans sort themselves around the answer, and you can pick out the large, dark, central or clustered ones to see where they lay.

After eight batches, **Your eye** estimates how much weight you gave to each of those kinds. More batches narrow the ranges. Your batches are kept in your browser, and nothing is sent anywhere.

    stet run --watch    # serves it at http://127.0.0.1:8080
    stet test           # needs Node 22.15 or later, and Chromium
    stet prove
    stet release        # writes the site to site/dist

It's written in Stet, whose pages are experimental. It has been tried only in Chromium.

## Follow-ups

Once the first harvest is done, each card in **Your eye** offers a follow-up, even if the report is withheld. That's eight batches made to test one kind, whose two halves differ far more in color than usual.

- **Playing.** Its batches are raked, mixed, scored and sorted like any other, and every rule for a batch holds. Their order and averages are drawn afresh, so no answer gives away a later one. The eighth answer leads to the report.
- **The wheel** has a label only where most of that quarter's beans are as it says, beside the average. At least two show. A harvest's wheel has all four.
- **Leaving.** Between batches, you can go back to the harvest or follow up another kind. Each kind keeps its place, across reloads too. Only **Start over** forgets follow-ups.
- **The result** comes from that follow-up's batches alone, and nothing of it shows until all eight are played. It's "A clear pull" exactly when its 99% range leaves out 50%. A range that holds 50% is "Can't tell" if it also holds 25% or 75%, which are threefold pulls, and is otherwise "No pull found". All three show their share and range, and saved follow-ups are read the same way. It's "No result", with the reason, when the mixes haven't followed the batches or went to the ends, or more than two were skipped. A kind can be followed up again, and its results stay listed in order.
- **How sure.** With no skips, and a wobble of 5% on each dial, an eye that counts the kind twice has to be caught in at least 80% of runs, or 50% for darkness. A pull may be wrongly found in at most 3%, whether the eye is fair, has a taste for green or brown, or favors another kind. Stopping short or overshooting doesn't change a share, apart from the sliders' steps.
- **How sure, with two skips.** With that wobble, an eye that counts large beans three times over has to read "A clear pull" in at least 75% of Size follow-ups, and "No pull found" in at most 2%. At least 97% of its ranges have to hold 75%.
- **The headline** heeds each kind's latest follow-up, passing over any "Can't tell" or "No result". A clear pull there is named by the half that the follow-up found, whatever the harvests say. "No pull found" drops that kind's hint, but not a clear pull from the harvests. A withheld report keeps its own headline.
- **Harvests stay apart.** Follow-ups don't change a harvest's count, the recipe that's due, the harvests' figures or "Your batches".

## Skips

If you miss the look, lock in the bean as it started. A mix with both dials exactly where they began is a **skip**, even if they were moved and put back. That's so in harvests and follow-ups, and in batches that were saved before there were skips. Its answer says that it's left out of **Your eye**.

- **A skip still fills its place.** It's scored, saved once and listed like any guess. The masthead moves on, and its recipe isn't dealt again on its account.
- **Its colors have no effect** on any share or range, and the rules for skips change nothing in a notebook that has none.
- **The report** still comes from the eighth batch on. With seven or more batches that weren't skipped, it's worked out from those, and says how many were left out. With fewer, there's no share. The headline is "Too many batches were skipped", with how many, and a request to play more.
- **Later batches may have to wait.** Skips can leave the large beans mostly one color, so that size and color haven't varied separately. The report then stands as it did after the latest batch at which they had, with seven that weren't skipped. It adds, for example, "2 later batches aren't counted yet", which doesn't count skips. If they never have, it's "Too soon".
- **A follow-up** still ends at its eighth batch. With one or two skips, its result comes from the rest, and says how many were left out. With more, it's "No result", and the reason gives the number.
- **Sliders** are named only from the batches that weren't skipped. Where too many were skipped, none is named.
- **How sure.** With one skip in a harvest, and a wobble of 2% on each dial, an eye that counts large beans three times over has to read "A clear pull" in at least 80% of runs. A fair eye may have some kind blamed in at most 7%.

## The owner's decisions

- **Darkness is judged as quickly as the other kinds.** An eye that counts any one of the four kinds three times over, with a wobble of 5% on each dial, has to read "A clear pull" in at least 70% of runs of three harvests.
- **Batches from an older dealing still read and count, and keep its flaws** until they're outnumbered, or forgotten by **Start over**. The game can't tell them from new ones.
  - All of them say less about darkness. That 70% isn't met if two of the three harvests are older: dark beans are caught in about 74% of runs with one older harvest, 60% with two and 42% with three.
  - In those from before the review, a batch's colors also fixed which way its clustered beans leaned. So an eye that goes by color alone can get crowding blamed.
- **A report is given after any batch from the eighth on.** So a fair, unsteady player who reads it after every batch of three harvests sees a false "clear pull" at some point about one time in nine, against at most one in 14 for a single reading. Partway through a harvest, size and color also go together a little, though the fit allows for that.
- **The storage stays as it is.** Saving a batch adds that one, and leaves every earlier one as it was. But a browser that's killed can lose the last minute's batches, and two tabs that save within a few milliseconds can lose one.
- **A player whose saved batches can't be read is told so,** in a sentence on the first screen, and the game starts afresh. The sentence is gone for good once a new batch is saved, and nobody else sees it.
- **An untouched mix has no lean.** If both dials are exactly where they began, each kind's note says how its beans differed, and that the bean was left as it started. That includes dials that were moved and put back. That batch is a skip.
- **A mix leans toward neither of two halves that were almost the same** in color.
- **The scales stay level** unless the harvests give a hint or a clear pull.
- **The slider that was at fault is named,** or both are, when mixes haven't followed the batches or went to the ends.
- **At 667 by 320,** the patio, both sliders and "That's the average" are all in the window while you mix.
- **The prompt under "All" stays as it is,** even for an untouched mix, and the rare misses that are reported below are accepted.
- **The sliders keep their 1% steps.** The pad moves by 0.1%, so a keyboard's best mix can be a quarter of a point from the pad's.

### Limits that the owner has accepted

The figures are from simulated players, and REVIEWS.md has the details.

- **The sliders' steps blur a hand that stops well short.** A steady hand's pulls moved by up to 9 points if it went a quarter of the way. Going halfway, it was 4 in a harvest, and still 9 in a Darkness follow-up.
- **A Darkness follow-up often misses an eye that's drawn to the very darkest beans.** It caught one in 30% of runs, and mostly read "Can't tell". One harvest caught it in 79%.
- **One kind's pull can get a second kind named,** since heaps lie nearer the middle, and small beans pack closer. A steady eye that goes by position can get crowding named too, and one that goes by crowding can get size.
- **After many skips, a taste for the darkest or palest beans can get another kind blamed.** That was 4% to 5% of runs, with half of two harvests skipped.
- **After skips, one mix at a slider's end can withhold the result.** That's with one skip in a harvest, or two in a follow-up.
- **A real mix that lands on the start is a skip,** as it did in about 1 Size follow-up in 150. A tap on the pad that's a pixel off the start isn't one, though the sliders read the same.
- **On a phone, "Forget them" can open right under "Start over",** where a second tap half a second later forgets everything.

## The rules, and how each is checked

The proofs are about the values that the page works out, in calls that return. None says that the page shows the right one, in the right words or picture, or that dealing ever finishes. Those about the page's handlers rest on Stet's experimental model of a page.

**No share or range is proved to be right.** They come from *the fit*, which estimates each kind's *pull* on your mixes, give or take a *margin*. The proofs say when its figures are given, and which verdict goes with them. The figures themselves are only tested, with simulated players.

**Every bean is fully visible.**
- Proved: every deal has 256 beans, and each bean's circle is on the patio and overlaps no other. For two seconds of the look's timeline, the scene has every bean on its spot, face up in its own color, and no rake.
- Proved: each sorted bean gets a seat of its own on one fixed wheel, which is turned as a whole. The build checks that every seat of that wheel keeps the largest bean clear of the other seats, the answer and the edge.
- Only tested: that the canvas paints each bean inside its circle and in its own color, that the timeline follows the clock, that the whole patio is in the window for the look and for the answer, and, on generated deals, that the beans are still apart once the wheel is turned and they've landed. Beans do cross while they fly to their seats, and the rake passes over them.

**No bean's color shows while you mix.**
- Proved: while you mix, the scene has your bean in your color, and every other bean in it is face down. The answer isn't in the scene until you lock in. Your bean starts in the middle of both dials, and a round can't go back from mixing to the look.
- Only tested: that the canvas is painted from that scene as soon as mixing begins, that a face-down bean is gray, and that the color map and the points aren't on the page.

**Every bean counts exactly once toward the average, whatever its size.**
- Proved: a batch's average is the plain mean of its beans' colors, to the nearest 0.0001 in each coordinate. That color and your mix are the two halves of the answer in the scene.
- Only tested: that the page shows them so, and that the dials can reach the average.

**The average and the error use the same perceptual color space,** which is Oklab.
- Proved: no color has less total squared error against a set of beans than their average has. The points for a guess, and for a saved batch, are its straight distance from the average in those same coordinates, where black to white is 100. They're zero only for the average itself, and a nearer guess always gets fewer. The best real bean, and the count of those that you beat, go by the same points.
- Only tested: turning those coordinates into a screen's colors, printing the points, and the history's mean and best.

**A guess is saved exactly once, with its batch, and with the harvest or follow-up that it was dealt for.**
- Proved: locking in gives a record to save exactly when you were mixing, and mixing can only begin again after a new look. The record has that batch's recipe, average and gaps in color, your mix, the same points, and the harvest or follow-up that it was dealt for. A batch that's dealt for a follow-up is dealt for that follow-up's kind. **Start over** only runs after a yes in a dialog.
- Proved, for a notebook of any size: adding a batch puts that one at the end of the harvests' batches or of the follow-ups', never both, and leaves every earlier one as it was. None of a notebook's methods drops, changes or moves a batch. `game.save` always adds one, and what it adds is that record, with what it was dealt for.
- Checked by the compiler: that record can't be copied or dropped, and only `game.save` can open it. Nothing but `game.save` and **Start over** writes to the storage. No file but the notebook's own can edit its batches, and `game.save` makes no other notebook, apart from the empty one that stands in when nothing readable is saved.
- Only tested: that `game.save` adds that record just once, and stores the notebook that it added it to, with up to 8,000 earlier batches of harvests or of follow-ups. Likewise that the game keeps a single round, and that the notebook reads back as it was saved. The browser can still lose a save, if its storage is full, if it's killed, or if two tabs save within a few milliseconds.

**Batches vary size and color independently before either is blamed.**
- Proved of every deal: each of the eight combinations of large or small, central or outer, and heaped or lone has 32 beans.
- Proved of the eight recipes: the large beans lean toward each of four colors once with a strong contrast and once with a weak one. On each dial, the leans of the large, central and clustered beans, the whole batch's lean and the contrast are all uncorrelated. Among the recipes with the same colors, the large, central and clustered beans each take every lean as often as its opposite.
- Proved of the recipes that have been played, if each was chosen after the last was saved, as in one tab: no recipe gets two plays ahead of another. So on each dial, the large beans lean each way, and any two of those five factors agree, in exactly half of the batches after a whole harvest. In between it's half, give or take two batches, so a harvest and a half is at worst 8 to 4. That counts skips too, so the rest may be less even.
- Proved of any saved batches, however they got there: no kind is judged until every recipe has been played or skipped. In the batches that a share rests on, the large beans have been measured as darker, paler, greener and browner than the small ones, each in **at least a quarter of those that weren't skipped**. Among the batches that count in the fit for a dial, each way has to be **at least an eighth**. That's all the independence that's proved once skips are left out.
- Proved: a kind's verdict is "A clear pull" exactly when its range leaves out 50%, and "Even" exactly when its range holds 50% and lies within 40% to 60%.
- Only tested: that the page deals the recipe that's due, that dealt beans follow their recipe, and measuring them. With no skips, size and color correlate by under 0.03 after one or two harvests, and under 0.2 in between. The fit allows for that: whichever part of a second harvest has been played, a steady player's shares stay within a point. A fair but unsteady player is wrongly blamed in at most 7% of the simulated harvests that get a report, and likewise after the most one-sided harvest and a half.
- Skips leave the rest less even. In a trial, size and color correlated by up to 0.12 with one skip in a harvest, and 0.36 with half of two harvests skipped.

**No later batch makes it too soon again.** Batches *pass* if they have every recipe, seven weren't skipped, and those meet the quarters above.
- Proved: the report's reason is "Too soon" or too many skips exactly when the batches have never passed. While they pass, all but the skips are counted. While they don't, the findings and the reason for withholding them are those from when they last did, and the number said to be waiting is that of the later batches that weren't skipped.
- Only tested: the words, and that a withheld report names its sliders from the same batches. A later batch can still get a report withheld for its mixes, as below.

**A follow-up is judged on its own batches alone, only when it's complete, and never changes what the harvests say.**
- Proved: a follow-up is judged exactly when each of its eight recipes has been played or skipped. Every batch that counts was saved for that follow-up. Saving a guess for the harvest or for another follow-up doesn't change its result, and once it's been judged, no further guess does. The follow-up that's due is never a complete one, and its next recipe is one that it lacks.
- Proved: the harvests' findings and the recipe that's due depend only on the harvests' batches, which a follow-up's guess leaves as they were.
- Only tested: that each recipe's first guess counts, that a follow-up is judged for its own kind of bean, that each card lists its own results in order, and all that the page shows and offers, including the masthead, "Your batches", two tabs, reloads and **Start over**.

**A follow-up varies size and color independently before it blames either.**
- Proved of the recipes: the kind's half takes each of four colors twice, or for darkness is green four times and brown four times. In a Darkness follow-up, half of the beans of each size, position and crowding are picked to be dark.
- Proved of any saved batches: there's no share unless the kind's half was measured as greener and browner than the other half, and for any kind but darkness as darker and paler too. Each way has to be a quarter of the batches that weren't skipped, and an eighth of those that count in the fit. For any kind but size, the large and small beans also have to be within 10% of each other on both dials in every batch that wasn't skipped.
- Only tested: that dealt beans follow their recipe and pass those checks, that the halves differ at least 1.5 times as much as in a harvest, that the shades are many, and that an average doesn't go with its recipe.

**A follow-up usually settles the question.**
- Proved: a follow-up gives a share exactly when at most two batches were skipped, the rest varied as above, the mixes weren't all one color, the fit gives an answer, and the mixes followed the batches, by the harvests' rule below. Its range then gives its verdict as "Follow-ups" says, and goes at least 2 points each way, short of 0% and 100%.
- Proved: it's "A clear pull" exactly when the fit's test rules out 50%, and the share is more than 2 points from that. Otherwise it's "No pull found" exactly when the test rules out both 25% and 75%, and the share is from 28% to 72%. That the test is right 99 times in 100 is only tested.
- Not proved: that it settles anything. With a wobble of 5% and no skips, a fair eye read "Can't tell" in 12% of a trial's runs, or 50% for darkness. With two skips, it was 49% and 68%.
- Proved: given a kind's verdict from the harvests and a list of follow-ups, the latest that's "A clear pull" or "No pull found" changes that verdict as "Follow-ups" says. So a follow-up changes nothing unless its range leaves out 50%, or lies within 26% to 74%. That the headline uses each kind's own list, and names the right half, is only tested.
- Only tested: the share and the range themselves, in 600 runs from 40 follow-ups for each kind and eye. A longer trial had 6,000 runs from 400 follow-ups, with a wobble of 5%. An eye that counts the kind twice was caught 95% of the time, or 66% for darkness. A pull was wrongly found about 1% of the time, and 1.3% for an eye with a sudden edge in hue.
- Only tested: on the pad and with no wobble, reaches from 0.25 to 1.5 move a share by at most a point. In the longer trial, a hand that went twice too far got "No result" for its ends up to one time in five. A wobble of 5% gave "No result" about 4% of the time, and nearly half the time if the hand also went only halfway.
- Only tested: with one or two skips, a fair eye still has a pull found in at most 3% of runs. But a real pull is found less often. In a trial of 6,000 runs for each kind, with a wobble of 5%, an eye that counts the kind twice was caught 84% of the time with one skip, and 56% with two. For darkness it was 47% and 25%. "No result" came up to one time in ten with one skip, and one in five with two.
- Only tested: the rates for two skips under "Follow-ups", in 1,000 runs for each eye from 40 follow-ups. In the trial, large beans that counted three times over were caught 80% of the time, and never read "No pull found".

**A follow-up's wheel has only the labels that fit, and at least two.**
- Only tested, on the page in 20 batches of each kind, and on generated deals.

**A strong pull by any of the four kinds usually shows within three harvests.**
- Only tested: each kind is caught in at least 70% of 600 runs, from 60 harvests. In a longer trial of 2,000 runs from 600 harvests, it was 100% for large and central beans, 84% for dark and 82% for clustered.

**A taste in color isn't blamed on the wrong kind of bean, and the range for darkness holds the true share.**
- Proved only of the range's width: it covers the fitted pull, give or take its margin. For darkness it also covers half of any pull in that span, to the nearest point.
- Only tested, with simulated eyes that go by color alone, gradually or at a sudden edge, and up to nine times over. None of the tests' eyes gets size, position or crowding blamed. A taste for green or brown is blamed on darkness at most once in 40, and that holds for a gradual taste for brown when some of the batches are from the previous dealing. For a pull toward dark or pale, at least 98 of 100 ranges hold the share that the dark half really got.
- A 99% range can still miss by the luck of the deal. In a longer trial, size or position was blamed in up to 3 notebooks in 1,000 from eyes with a sudden edge in hue, and about 1 in 100 from those with an edge on both dials.
- Only tested: with one skip in a harvest, a taste for green or brown gets some kind blamed in at most 1% of notebooks. In a trial with half of two harvests skipped, eyes with an edge on both dials had size, position or crowding blamed in 3%.

**An eye is judged only if the mixes have followed the batches.** A dial's *reach* is how far your hand turns it, as a fraction of the way from its start to the color that you saw. The rule for "enough" is that **each dial's fitted reach is more than a tenth, and more than twice its standard error.** Until then no kind gets a verdict or a share, and the report says why and what to do. The fit takes in every saved batch but the skips and any that are waiting, so after many careless ones, **Start over** is the quickest way to a narrow range.
- Proved: the kinds get verdicts exactly when the batches have passed at some point, those that are counted have varied as above, their mixes weren't all the same color, the fit gives an answer, and its reaches are enough. Each kind's pull is then the fit's own estimate to the nearest point, with a margin that's no narrower, for figures up to 10,000 points.
- Only tested: the fit itself, including that it gives an answer for generated harvests, that its reaches and standard errors are right, that it finds a steady player's pull when the averages go with a kind's color, and that the page shows no verdict or share while the report is withheld, and gives the right reason and slider. Both halves of the rule are tried just either side of their edges, and on mixes that are random, that go backward or that leave one dial alone.

**A steady habit of stopping short or overshooting doesn't change a share,** apart from the sliders' steps, though it may widen the range. The habit may differ between the dials.
- Only tested, with simulated players. On the pad, whose steps are 0.1%, and with no wobble, reaches from 0.25 to 3 move no kind's pull by more than 2 points. On the sliders, whose steps are 1%, a trial's pulls moved by up to 9 points at a reach of 0.25. With a wobble of 3% on one dial or both, and reaches from 0.4 to 1.8, at least 98% of the ranges hold the true share.

**The scales are level unless the harvests give a hint or a clear pull.**
- Proved: the tilt that's worked out for a kind is zero unless it has a hint or a clear pull. That its scales show that tilt is only tested.

**An untouched mix has no lean, and no mix leans between halves that were almost the same.**
- Proved: a mix counts as untouched, and so gets no lean for any kind, exactly when both dials are at their start.
- Proved: where a kind's halves are described as "almost the same", the mix leans toward neither, unless it's untouched.
- Only tested: the rest of the notes' words, and which way any other mix leans.

**A skipped batch's colors have no effect on any share or range.**
- Proved: a batch is a skip exactly when both dials are at their start. Giving the skips any other averages and gaps changes neither the harvests' findings, nor which reason withholds them, nor how many batches are waiting, nor any follow-up's result.
- Proved: the report's reason is too many skips exactly when every recipe has been played or skipped, and fewer than seven batches weren't skipped. A follow-up's is exactly when more than two of its eight were skipped.
- Only tested: the words and the counts that the page shows, and which slider the report names. Likewise the rates under "Skips", in 600 runs for each eye from 30 harvests. In a longer trial of 2,400 runs, large beans were caught 91% of the time, and a fair eye was blamed about 1% of the time.

**A skip is saved exactly once, and the rules for skips change nothing in a notebook that has none.**
- Proved: all that's proved above of saving a guess holds for a skip. With no skips, no batch is taken for one, nothing is withheld for skips, and none is counted as left out.
- Only tested: that the page then says nothing of skips, and that a skip is there once after a reload.

**Only a player whose saved batches can't be read is told so.**
- Only tested, with text that's cut off, empty or has a wrong value, and on a first visit, with a sound notebook, and after a save or **Start over**.

Page tests play the game by pointer, touch and keyboard, and read back the figures, the gauges and the canvas's pixels.

## Decisions that the brief left open

- **Independence is across batches.** Within one batch, the large beans differ in color from the small ones on purpose. Otherwise, favoring them would leave no trace in a guess.
- **A report may rest on an unfinished harvest,** so that every batch narrows the ranges. A quarter each way is less than one tab's recipes ever give, so without skips it only holds back batches once many tabs have filled a notebook with one recipe. Only an eighth is asked of the batches that count, since a steady hand that goes three times too far can leave 2 in 12.
- **Seven batches that weren't skipped aren't always enough.** If skips have left the large beans mostly one color all along, the report is still "Too soon". One skip in a harvest can't do that, nor can two with a ninth batch.
- **Only the test of quarters makes batches wait.** If it's sliders at their ends that leave the fit one-sided, the report is withheld for the ends, and names the slider. A report that stands as it did may be a withheld one. Its count of skips takes in the later ones too.
- **The report counts the skips that it leaves out once seven batches weren't skipped,** even if it's withheld for another reason. A follow-up's "No result" counts its one or two as well.
- **Bean colors lie on one flat sheet in Oklab,** so two dials are enough to mix any average. In a harvest, a batch's colors form a ring on it, so the average is seldom any bean's color.
- **The ring is tilted further than it was, but is no wider.** The tilt is what shows a pull by dark beans. A wider spread would help too, but in a harvest of older and newer batches, it gets a taste for brown blamed on darkness.
- **Each kind is half of a batch.** Dark means darker than the median bean, central means within a circle that has about half of the patio's area, and clustered means in one of eight heaps.
- **The estimate is a least-squares fit** of your mixes to the true averages and the four gaps in color between those halves. Each dial has its own reach and its own steady offset, so neither is blamed on a bean. Its wobble is judged separately too. The light dial has one offset for batches of strong contrast and one for weak, which keeps a taste for brown from passing for a pull by dark beans.
- **The fit has a second try,** from the reach that each dial shows by itself, if the first doesn't settle or doubts a dial. Whichever explains the mixes better counts.
- **The harvests' range for darkness is wider on the side toward 50%.** Weight on the very darkest beans moves a mix up to twice as far as the same weight on the whole dark half, and the mixes don't show which it was. So the range covers from half of the fitted pull to all of it, and the estimate is three quarters.
- **A dial that's at an end is left out of the fit** for that batch, since the hand may have meant to go further. The batch keeps its points. A hand that often hits the ends may need a second harvest to get a report. One that hits an end nearly whenever the large beans lean one way gets none. The report gives the ends as its reason if either dial was at one in more than an eighth of the batches, unless every mix was the same color. Here and below, skips aren't among the batches.
- **A slider is named** for its ends if it was at one in more than an eighth of the batches. It's named for not following if it fails the rule for "enough" both in the whole fit and by itself, since one bad dial can spoil the fit for the other. If no dial is named that way, failing either will do. With eight unsteady batches this can be wrong, but in the tests it's right at least nine times in ten.
- **The first harvest is done after eight saved batches,** as the masthead counts them, even if two tabs played the same recipe.
- **A follow-up's colors are two clumps, with strays,** in place of a ring. Each average is drawn by itself, so even the eighth could be in any corner.
- **A follow-up's range runs out from its share, up to the first that its mixes rule out at 99%,** and at least 2 points each way. So it may be lopsided. Further shares that only a backward hand would fit are left out. But it always takes in 50% if that isn't ruled out, and then likewise 25% and 75%. Darkness needs no wider range here, since only hue shows its pull, and the darkest beans have the same hues as the rest of their half.
- **If two tabs play the same batch of a follow-up,** both guesses are saved, and the first counts, even if it's a skip. A batch that's in play when another tab starts over is saved with its forgotten follow-up, and shows nowhere.
- **Above the report, the masthead shows the harvest,** since "Rake another batch" deals for that. A follow-up's answers have a button back to the harvest too.
- **Follow-ups are kept in the same notebook.** A tab that's still running a version from before them drops them if it saves.
- **A range is a 99% interval for one reading of one kind.** "A hint" needs only two thirds of the evidence. With an unsteady hand, one harvest often can't tell.
- **A reload drops the batch in play,** and deals a new one. A look pauses while its tab is hidden. With reduced motion there's no rake, and the beans show for two seconds.

## The code

It's all in site/src.

| Part | Files |
|-|-|
| Color | shade, mix |
| Dealing a batch | patio, scatter, recipe, dye, split, batch, traits |
| Judging an eye | notebook, variety, regression, weighing, findings, faults, and their words in feedback and summary |
| Follow-ups | follow_up, outcome, standing |
| Proofs about the recipes played, and about skips | independence, skips |
| Motion | rake, wheel, pose, scene |
| State | round, game, luck |
| The canvas | stage, paint_patio, paint_beans |
| Other views | app, welcome, mixer, reveal, color_map, report, follow_up_card, balance, history |

The page uses Stet's look and its dialog widget. It leaves out widgets/tabs, since the buttons for the kinds of bean filter one picture and don't switch panels. It leaves out extra/data_table, since past batches are a row of swatches, and widgets/shortcuts, since the only keys are the controls' own.
