# The Average Bean

This is a game about how your eye sums up a crowd. You glimpse 256 drying coffee beans, and mix their average color. After eight batches, the game tells you whether you gave too much weight to the large, dark, central or clustered ones.

It's a web page with no server. Your batches stay in your browser, and nothing is sent anywhere. It's written in Stet, whose pages are experimental, and has been tried only in Chromium.

Start with [Play to a first report](#play-to-a-first-report). After that come [the rules](#the-rules), [what's proved and what's only tested](#whats-proved-and-whats-only-tested), and [the code](#the-code).

## Play to a first report

You need Stet, and Node 22.15 or later. Run this in the project's folder, and open http://127.0.0.1:8080.

    stet run --watch

1. Press **Rake the first batch**. A rake turns the beans face up for a few seconds.
2. Color your bean to match their average, by dragging on the pad or with the two sliders. Then press **That's the average**. The arrow keys and Enter work too.
3. The beans sort themselves into a wheel around the answer. Pick a kind of bean to see where it lay, and whether your mix leaned its way.
4. Press **Rake the next batch**, and go on until you've played eight. Then press **See what pulled your eye** to open the report, which is called **Your eye**.

To see a report without playing, let a simulated player do it. This one counts each large bean three times over:

    stet eval site/src/report.stet 'open_report(harvest(1, large_eye)).texts(css("h2, #card-large p"))'

It prints the report's headline and the sentence on its Size card, and then the rest of the page:

    ["Large beans pull your eye", "Large beans got about 75% of your weight, and very likely 73% to 77%."]

The 75% is the large beans' *share*, and 73% to 77% is its *range*. They're half of the beans, so a fair eye gives them 50%. Anything more or less is a *pull*. More batches narrow the ranges.

## The rules

The rates here are for simulated players, and the owner has accepted each limit. A kind is *blamed*, or an eye is *caught*, when the game finds a clear pull. A *threefold eye* counts one kind of bean three times over, and a *twofold eye* counts it twice. A *wobble* is a random slip on each dial, and a steady player has none.

### Looking and mixing

- **Every bean is fully visible** in its own color for two seconds of the look, and again on the wheel. The whole patio is in the window both times. The rake does pass over beans, and they cross while they fly to their seats.
- A look pauses while its tab is hidden. With reduced motion there's no rake, and the beans show for just those two seconds.
- **No bean's color shows while you mix,** and nor do the answer, the points or the color map. The beans lie face down and gray, and you can't go back to the look.
- Your bean has two *dials*, "Green to Brown" and "Dark to Pale", and starts in the middle of both. Bean colors lie on one flat sheet, so those two can mix any average.
- The sliders move by 1% and the pad by 0.1%, so a keyboard's best mix can be a quarter of a point from the pad's.
- In a window of 667 by 320, the patio, both sliders and "That's the average" are all in view while you mix.

### The answer

- **Every bean counts exactly once toward the average, whatever its size.** The average is the plain mean of their colors, to the nearest 0.0001 in each coordinate. It and your mix are the two halves of the answer.
- **The average and the error use the same perceptual color space,** which is Oklab. Your *points* are your mix's straight distance from the average, where black to white is 100. The best real bean, and the count of those that you beat, go by the same points.
- Each kind's note says how its two halves differed, and which way your mix leaned. A mix leans toward neither of two halves that were almost the same color.

### Dealing a harvest

- Each kind is half of a batch. Dark means darker than the median bean, central means within a circle that has about half of the patio's area, and clustered means in one of eight heaps. Each combination of size, position and crowding has 32 beans.
- A *harvest* is eight batches, one from each *recipe*. A recipe sets the colors that the large, central and clustered beans and the whole batch lean toward, and whether the contrast is strong or weak. The colors form a tilted ring, so the average is seldom any bean's color.
- **Size and color vary independently across batches.** Within one batch the large beans differ in color on purpose, or favoring them would leave no trace. Over a harvest, they lean toward each of four colors once in each contrast, and a recipe's five factors are uncorrelated on each dial. Among recipes with the same colors, the large, central and clustered beans each take every lean as often as its opposite.
- In one tab, no recipe gets two plays ahead of another. So the large beans lean each way, and any two factors agree, in exactly half of the batches after a whole harvest. In between it's half, give or take two batches.
- Size and color correlate by under 0.03 after one or two harvests, and under 0.2 in between. Whichever part of a second harvest has been played, a steady player's shares stay within a point.

### When there's a report

A report can be given after any batch from the eighth on. It rests on the harvests' batches alone. In this section, [skips](#skips) aren't among the batches, except that a skip stands for its recipe.

**First, the beans must have varied.** Batches *pass* if there are at least seven, every recipe has been played, and the large beans were measured as darker, paler, greener and browner than the small ones, each in at least a quarter of them.

- If they've never passed, it's "Too soon to blame any bean", unless too many were skipped.
- If they passed once and don't now, the report stands as it did when they last passed, even if it was withheld then. The later batches *wait*, and it says so, as in "2 later batches aren't counted yet." That comes of skips, or of many tabs that have played the same recipe.

**Then the mixes must have followed the batches.** A dial's *reach* is how far your hand turns it, as a fraction of the way from its start to the color that you saw. The report is *withheld* unless all of these hold, even if an earlier one was given:

- The mixes weren't all the same color, and the fit that estimates the shares gives an answer.
- Each dial's reach is *enough*, which is more than a tenth, and more than twice its standard error.
- On each dial, the large beans went each way in at least an eighth of the batches that count in the fit. A dial that's at an end doesn't count for that batch, since the hand may have meant to go further, though the batch keeps its points. So a hand that often hits the ends may need a second harvest, and one that hits an end nearly whenever the large beans lean one way gets no report.

**A withheld report** has no verdict or share. It says what to do, and names the slider that was at fault, or both.

- A slider is named for its ends if it was at one in more than an eighth of the batches, unless every mix was the same color. The headline is then "Too many mixes went to the very end", and otherwise "Your mixes haven't followed the batches".
- A slider is named for not following if its reach isn't enough, both in the whole fit and by itself, since one bad dial can spoil the fit for the other. If no slider would be named, failing either will do. With eight unsteady batches, the right one is named at least nine times in ten.
- Old batches never drop out, so after many careless ones, **Start over** is the quickest way to a narrow range.

### What the report says

- The shares come from *the fit*, which is a least-squares fit of your mixes to the true averages and to the gap in color between each kind's halves. If it doesn't settle or doubts a dial, it has a second try from the reach that each dial shows by itself, and whichever explains the mixes better counts.
- Each dial has its own reach, steady offset and wobble, so a habit of stopping short, overshooting or mixing too dark doesn't change a share, though it may widen the range. "Dark to Pale" has an offset for each contrast, which keeps a taste for brown from passing for a pull by dark beans.
- A range is a 99% interval for one reading of one kind, and goes at least 2 points each way, short of 0% and 100%.
- The range for darkness is wider on the side toward 50%. Weight on the very darkest beans moves a mix up to twice as far as the same weight on the whole dark half, and the mixes don't show which it was. So the range covers from half of the fitted pull to all of it, and the estimate is three quarters.
- A card reads "A clear pull" when its range leaves out 50%, and "Even" when the range holds 50% and lies within 40% to 60%. Otherwise it reads "A hint" if there's over two thirds of the evidence for a clear pull, and "Can't tell yet" if not, as it often does after one unsteady harvest.
- A card's scales stay level unless it has a hint or a clear pull.
- "Your batches" lists the latest 24, with the mean and the best of them all.

These rates are promised:

- With a wobble of 5%, a threefold eye for any kind reads "A clear pull" in at least 70% of runs of three harvests.
- A fair but unsteady eye has some kind blamed in at most 7% of the harvests that get a report, and likewise after the most one-sided harvest and a half.
- On the pad, steady reaches from 0.25 to 3 move no pull by more than 2 points. With a wobble of 3% on one dial or both, and reaches from 0.4 to 1.8, at least 98% of ranges hold the true share.
- An eye that goes by color alone doesn't get size, position or crowding blamed, apart from the rare misses below. A taste for green or brown, gradual or sudden and up to ninefold, is blamed on darkness at most once in 40. For a taste for dark or pale, at least 98% of ranges hold the share that the dark half really got.

These limits are accepted:

- A fair, unsteady player who reads the report after every batch of three harvests sees a false clear pull at some point about one time in nine.
- The sliders' steps blur a hand that stops well short. A steady hand's pulls can move by 4 points if it goes halfway, and by 9 if it goes a quarter of the way.
- One kind's pull can get a second kind named, since heaps lie nearer the middle, and small beans pack closer. An eye that goes by position can get crowding named too, and one that goes by crowding can get size.
- By the luck of the deal, an eye that goes by color alone can get size or position blamed. That's up to 3 runs in 1,000 if its taste has a sudden edge in hue, and about 1 in 100 with an edge on both dials.

### Follow-ups

A *follow-up* is eight batches made to test one kind. Every card offers one once eight of the harvests' batches are saved, even if two tabs played the same recipe or there's no report to give.

- Its batches are raked, mixed, scored and sorted like any other. Their order and each average are drawn afresh, so no answer gives away a later one. The eighth answer leads to the report.
- Its colors are two clumps of many shades, with strays, and the kind's halves differ at least 1.5 times as much as in a harvest. The kind takes each of four colors twice. For darkness it's green four times and brown four times, and half of the beans of each size, position and crowding are dark.
- Its wheel has a label only where most of that quarter's beans are as the label says, beside the average. At least two show, where a harvest's wheel has all four.
- Between batches, you can go back to the harvest or follow up another kind. Each kind keeps its place, across reloads too. A kind can be followed up again, and its results stay listed in order.
- **It never changes what the harvests say,** nor their count, the recipe that's due or "Your batches". The masthead above the report shows the harvest, since "Rake another batch" deals for that.

**A follow-up is judged on its own batches alone,** and nothing of its result shows until all eight recipes have been played.

- It reads "No result", with the reason, unless its beans varied and its mixes followed them. The tests of quarters and of the mixes, and the naming of sliders, are the report's, with the kind's half in place of the large beans. The dark half only has to vary in hue. For any kind but size, the large and small beans also have to be within 10% of each other on both dials in every batch.
- Otherwise it gives a share and a range. It reads "A clear pull" if the range leaves out 50%. A range that holds 50% is "Can't tell" if it also holds 25% or 75%, which are threefold pulls, and "No pull found" if it holds neither.
- The range begins as the share, give or take 2 points. It takes in 50% unless the mixes rule that out at 99%, and if it holds 50%, it takes in 25% and 75% on the same terms. Then it grows each way until the next share is ruled out, so it may be lopsided. It's no wider for darkness, since only hue shows that pull here.
- The headline heeds each kind's latest follow-up, passing over any "Can't tell" or "No result". A clear pull there is named by the half that the follow-up found, whatever the harvests say. "No pull found" drops that kind's hint, but not a clear pull from the harvests. A report with no shares keeps its own headline.

These rates are promised:

- With a wobble of 5%, a twofold eye is caught in at least 80% of runs, or 50% for darkness. A pull is wrongly found in at most 3%, whether the eye is fair, has a taste for green or brown, or favors another kind.
- On the pad, steady reaches from 0.25 to 1.5 move a share by at most a point.

These limits are accepted:

- With a wobble of 5%, a fair eye reads "Can't tell" in 12% of runs, or 50% for darkness.
- That wobble gives "No result" about 4% of the time, and nearly half the time if the hand also goes only halfway. A hand that goes twice too far gets "No result" up to one time in five.
- A Darkness follow-up catches an eye that's drawn to the very darkest beans in only 30% of runs, and mostly reads "Can't tell". One harvest catches that eye in 79%.
- On the sliders, a hand that goes halfway can move a Darkness follow-up's share by 9 points.

### Skips

If you miss the look, lock in the bean as it started. Any mix with both dials exactly where they began is a *skip*, even if they were moved and put back, and however long ago it was saved.

- A skip fills its place. It's scored, saved and listed like any guess, and its recipe isn't dealt again on its account. Its answer says that it's left out of **Your eye**, and each kind's note says that the bean was left as it started, in place of a lean.
- **A skip's colors have no effect on any share or range.** The tests of the beans and the mixes, and the naming of sliders, go by the other batches. Where too many were skipped, no slider is named.
- If every recipe has been played but fewer than seven batches weren't skipped, the headline is "Too many batches were skipped", with how many, and a request to play more.
- Once seven weren't skipped, the report says how many skips it leaves out, whether or not it has shares. That includes any skips among the later batches that are waiting.
- Skips can leave the large beans mostly one color, so that the batches don't pass. One skip in a harvest can't do that, nor can two with a ninth batch.
- A follow-up still ends at its eighth batch. With one or two skips it's judged on the rest, and says how many it left out, even if it has no result. With more it reads "No result", and gives the number.

The rates in other sections are for no skips. These are promised with them:

- With one skip in a harvest and a wobble of 2%, a threefold eye for large beans reads "A clear pull" in at least 80% of runs, and a fair eye has some kind blamed in at most 7%.
- With one skip in a harvest, a steady taste for green or brown gets some kind blamed in at most 1% of runs.
- With two skips in a Size follow-up and a wobble of 5%, a threefold eye for large beans reads "A clear pull" in at least 75% of runs, and "No pull found" in at most 2%. At least 97% of its ranges hold 75%.
- With one or two skips in a follow-up and that wobble, a fair eye has a pull found in at most 3% of runs.

These limits are accepted:

- Follow-ups settle less. With a wobble of 5%, a twofold eye is caught in 84% of runs with one skip and 56% with two, or 47% and 25% for darkness. "No result" comes up to one time in ten with one skip, and one in five with two. With two, a fair eye reads "Can't tell" in 49% of runs, or 68% for darkness.
- Size and color can correlate by 0.12 with one skip in a harvest, and by 0.36 with half of two harvests skipped. With that half skipped, a taste for the darkest or palest beans gets another kind blamed in 4% to 5% of runs, and a taste with an edge on both dials does in 3%.
- With one skip in a harvest, or two in a follow-up, a single mix at a slider's end can withhold the result.
- A real mix that lands on the start is a skip, as it is in about 1 Size follow-up in 150. A tap on the pad that's a pixel off the start isn't one, though the sliders read the same.

### Saving

- **A guess is saved exactly once,** with its batch, and with the harvest or follow-up that it was dealt for. All of them go in one *notebook*, and saving leaves every earlier batch as it was.
- **Start over** forgets the harvests and the follow-ups, once you've said yes in a dialog.
- A reload drops the batch in play, and the next one is dealt afresh.
- If two tabs play the same batch of a follow-up, both guesses are saved, and the first counts, even if it's a skip. A follow-up's batch that's in play when another tab starts over is saved with its forgotten follow-up, and shows nowhere.
- If the saved batches can't be read, a sentence on the first screen says so, and the game starts afresh. The sentence is gone for good once a new batch is saved, and nobody else sees it.
- Batches from an older dealing still read and count, and the game can't tell them from new ones. When some are from the previous dealing, a gradual taste for brown is still blamed on darkness at most once in 40. That needs the ring of colors to stay no wider than it was.

These limits are accepted:

- A save is lost if the browser's storage is full. A browser that's killed can lose the last minute's batches, and two tabs that save within a few milliseconds can lose one.
- On a phone, "Forget them" can open right under "Start over", where a second tap half a second later forgets everything.
- A tab that's still running a version from before follow-ups drops them if it saves.
- Older batches keep their flaws until they're outnumbered or forgotten. They say less about darkness. Against the 70% that's promised for three harvests, dark beans are caught in about 74% of runs with one older harvest, 60% with two and 42% with three. In the oldest, a batch's colors also fixed which way its clustered beans leaned, so an eye that goes by color alone can get crowding blamed.

## What's proved, and what's only tested

**No share or range is proved to be right.** The proofs say when the fit's figures are given, and which verdict goes with them. The fit itself, and every promised rate, is only tested with simulated players. The figures in the limits come from one-off trials.

**Nothing is proved about what the page shows.** The proofs are about the values that it works out, in calls that return, so they don't even say that dealing finishes. Those about its handlers rest on Stet's experimental model of a page. Its words, layout and timing are only tested, by tests that play by pointer, touch and keyboard, and read back the figures, the gauges and the canvas's pixels.

**Looking and mixing**
- It's proved that every deal has 256 beans, each on the patio and overlapping no other, and that the scene has them all face up, with no rake, for two seconds of the look's timeline. Each sorted bean gets its own seat on one fixed wheel, and the build checks that each seat keeps the largest bean clear of the other seats, the answer and the edge.
- It's proved that while you mix, the scene has your bean in your color, every other bean face down, and no answer. Your bean starts in the middle, and a round can't go back to the look.
- Painting the scene is only tested, and so is that the beans are still apart once the wheel is turned and they've landed.

**The answer**
- It's proved that the average is the plain mean, that no color has less total squared error, and that the scene's answer is made of it and your mix. The points are the distance from it, so they're zero only for the average, and a nearer guess always gets fewer. The best real bean and the count that you beat go by those points.
- It's proved that a note takes a bean as left alone exactly when it's a skip, and that no mix leans between halves that it calls almost the same.
- Which way any other mix leans is only tested. So are turning Oklab into a screen's colors, that the dials can reach the average, and the history's mean and best.

**Dealing**
- The 32 beans of each combination are proved. So is the balance of the recipes, in a harvest, partway through one and in a follow-up, and that a Darkness follow-up picks half of each combination to be dark. That balance counts skips too. Once they're left out, only the quarters and eighths are proved.
- It's only tested that the page deals the recipe that's due, that dealt beans follow their recipe, and that their gaps in color are measured rightly. The same goes for a follow-up's clumps, averages and labels.

**The report**
- It's proved, for any saved batches, that there are shares exactly when the batches have passed at some point, and the mixes of those that count have followed them. It's "Too soon" or too many skips exactly when they've never passed. While later batches wait, the shares, or the reason for withholding them and the sliders at fault, are those from when they last passed, and the count of waiting batches is right.
- It's proved that each kind's pull is the fit's own estimate to the nearest point, and that its range is no narrower than the fit's, for figures up to 10,000 points. For darkness, the range also covers half of any pull in that span. "A clear pull" and "Even" are given exactly as the rules say, and the scales' tilt is zero without a hint or a clear pull.
- Which slider is at fault is only tested, and so is the line between a hint and "Can't tell yet".

**Follow-ups**
- It's proved that a follow-up is judged exactly when it has all eight recipes, and only on batches that were saved for it. A guess for the harvest or for another follow-up doesn't change its result, and once it's judged, no guess at all does. The follow-up that's due is never complete, and its next recipe is one that it lacks. The harvests' report and next recipe don't depend on follow-ups.
- It's proved that it gives a share exactly when the rules say, and that its verdict goes by its range. It's "A clear pull" exactly when the fit's test rules out 50%, and the share is more than 2 points from that. Otherwise it's "No pull found" exactly when the test rules out both 25% and 75%, and the share is from 28% to 72%.
- It's proved that a list of follow-ups changes a kind's verdict for the headline as the rules say, and so only by finding a pull or ruling out a threefold one both ways.
- It's only tested that each recipe's first guess counts, that a follow-up is judged for its own kind, that results are listed in order, and that the headline uses each kind's own list and names the right half.

**Skips**
- It's proved that a batch is a skip exactly when both dials are at their start, and that giving the skips any other colors changes neither the harvests' report nor any follow-up's result. The counts of skips are right, and there are too many exactly when the rules say. In a notebook with no skips, nothing is left out or withheld on their account.

**Saving**
- It's proved that locking in gives one record for each look, with that batch, your mix, the same points and what it was dealt for. A follow-up's batch is dealt for that follow-up's kind. `game.save` always adds that record, at the end of the harvests' batches or of the follow-ups', and no method of a notebook drops, changes or moves one. **Start over** only runs after a yes.
- The compiler checks that the record can't be copied or dropped, that only `game.save` can open it, and that nothing else but **Start over** writes to the storage. No other file can edit a notebook's batches, and `game.save` makes no other notebook, apart from the empty one that stands in when nothing readable is saved.
- It's only tested that `game.save` adds the record just once and stores that notebook, with up to 8,000 earlier batches, and that the game keeps a single round. So are reading a notebook back, unreadable and older saves, reloads and two tabs.

## The code

    stet test       # runs the tests, some of which need Chromium
    stet prove      # proves the claims
    stet release    # writes the site to site/dist

It's all in site/src, and a file's tests are beside it.

| Part | Files |
|-|-|
| Color and the dials | shade, mix |
| Dealing a batch | patio, scatter, recipe, dye, split, batch, traits |
| What's been played | notebook, follow_up |
| The fit | regression, weighing |
| Whether batches can be judged, and which slider is at fault | variety, faults |
| What they say | harvest_report and finding for the harvests, outcome for a follow-up, and excess and standing for both |
| Putting it into words | feedback, summary |
| Proofs about the recipes played, and about skips | independence, skips |
| Motion | rake, wheel, pose, scene |
| State | round, game, luck |
| The canvas | stage, paint_patio, paint_beans |
| Other views | app, welcome, mixer, reveal, color_map, report, follow_up_card, balance, history |
| The tests' helpers | eyes.tests for simulated players, and players.tests for playing the page |
| Tests across files | two_tabs.tests, older.tests for older saves, and app.tests for the controls and screen sizes |

The page uses Stet's look and its dialog widget. It leaves out widgets/tabs, since the buttons for the kinds of bean filter one picture and don't switch panels. It leaves out extra/data_table, since past batches are a row of swatches, and widgets/shortcuts, since the only keys are the controls' own.
