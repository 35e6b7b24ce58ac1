# Reviews

The bugs below have been fixed, and the owner has settled the questions. README.md gives the limits that remain.

## 2027-01-09, of cf8209a

I read the code and its claims, and simulated eyes with and without skips, in harvests and in all four kinds of follow-up, with mixes on the sliders' 1% steps. In Chromium I played both bugs below, filled the storage and freed it, dragged off the pad, and looked at a skip's answer at 320 by 568 and 667 by 320. I didn't try two tabs or damaged saves, which the project's tests cover.

"The large eye" counts large beans three times over. Mixes are (Green to Brown, Dark to Pale), from 0 to 1000.

### Bugs

**1. A follow-up says "No pull found", and "0% to 100%", when its mixes rule out a fair share.**

- **Input.** A fair eye has played a harvest, and the large eye has played one Size follow-up, so the headline is "Large beans pull your eye". Follow up Size again, with the batches of `eyes.followed_up(:large, 618)` in order. Mix (760, 530), (720, 440), (720, 510), (670, 530), (480, 520), (410, 520), (500, 490) and (440, 550). That's the large eye with a wobble of 2%, and no skips.
- **Right answer.** "A clear pull", and the same headline. README.md says that the range is every whole share that the mixes don't rule out at 99%. By the program's own test, `weighing.rules_out`, these rule out every share from 9% to 71%. Its best fit is 75%, give or take 6.
- **What it did.** "No pull found. Large beans got about 75% of your weight, and very likely 0% to 100%." The headline became **"Your eye weighs the beans evenly"**.
- **With two skips,** seed 669 does the same: (710, 520), skip, (720, 460), skip, (520, 510), (460, 500), (510, 460), (460, 490). The fit is 78%, give or take 4.
- **How often.** It happens for all four kinds, and skips make it far more common. These are the large eye's Size follow-ups that read "No pull found" with 50% ruled out, of 3,000 each:

  | Wobble | No skips | One | Two |
  |-|-|-|-|
  | 2% | 1 | 4 | 46 |
  | 5% | 10 | 55 | 233 |

**2. With only two skips, a report that was given is taken away by the next good batch.**

- **Input.** The large eye, with no wobble, plays `batch.deal(Recipe.all[i % 8], i)` for i from 0 to 12, and skips the fifth and sixth. Open **Your eye** after each.
- **Right answer.** A report after every batch from the ninth on. The ticket and README.md's "Skips" both say that with seven or more batches that weren't skipped, it's worked out from those.
- **What it did.** After 9 and 10 batches, "Large beans pull your eye", at 72% to 78% after the tenth. After 11 and 12, "Too soon to blame any bean", with every card "Not weighed yet." After 13, the report was back.
- **How often.** In 98 of 3,000 notebooks of 11 batches with two random skips. README.md's "Decisions" does make an exception for one-sided batches, which the owner hasn't ruled on. It reports that for three skips, and doesn't say that a report can be withdrawn.

### For the owner to decide

1. **Should a follow-up that shows nothing outrank a clear pull?** Apart from bug 1, a range can really be 0% to 100%. That still reads "No pull found", which drops a hint or an earlier follow-up's pull from the headline. With a wobble of 5% and two skips, an eye that counts dark beans three times over got that range in 26% of 3,000 Darkness follow-ups, of which bug 1 is 4 points.
2. **Should one mix at an end cost the whole result, after a skip?** With one skip in a harvest, or two in a follow-up, a single slider at its end withholds it, and the page says "too often". A steady hand that goes 1.5 times too far lost its report in 39 of 200 harvests with one skip, and in none without. At twice too far it was 157, against 20.
3. **Is a false blame rate of 4% to 5% acceptable after many skips?** An eye that counts only the darkest or the palest beans five times over had size, position or crowding blamed that often, with half of two harvests skipped. With no skips it was none in 1,000. Among the batches that counted, size and color correlated by up to 0.36.
4. **Should a real mix at the start be a skip?** The large eye's true mix rounds to the start in about 1 Size follow-up in 150. After two real skips, that gives "No result".
5. **Should a tap in the middle of the pad be a skip?** One pixel off center, both sliders still read their start, but the mix is (503, 500) and counts as a real guess.

## 2027-01-09, of 42f60d7

This looks where the review above didn't. Its two bugs are still in the code, which hasn't changed.

In Chromium I tried two tabs, a frozen tab, going back to a cached page, seven kinds of damaged save, storage that's blocked or is cleared during a look, double presses, a large default font, and over a dozen window sizes. I read each batch's notes and sorted wheel against its beans. I also simulated eyes that go by distance, neighbors, area or an edge in color, wobbles of up to 12%, one wild mix, and up to 16 skips. Mixes are written as above, and are on the sliders' 1% steps.

### Bug

**1. In a follow-up, a note says that your mix leaned toward one half, just after saying that the halves were almost the same color.**

- **Input.** With a harvest saved and `players.NoLuck`, press **Follow up Position**, which deals `batch.deal(:bourbon, 0, focus: :central)`. Mix (560, 500), as an eye does that counts central beans three times over, and nothing else. Lock in, and pick **Large**, then **Clustered**.
- **Right answer.** No lean for either, as in "Your mix leaned toward neither." This batch is dealt so that size and crowding go with no color. The large beans differ from the small ones by (5, 8), which is under one step of either slider, while the mix is off by (131, 121). Even an eye that saw only the large beans would be off by just (3, 4), so the mix says nothing about size.
- **What it did.** "The large beans were almost the same as the small ones. **Your mix leaned toward the large ones.**" Then, "The clustered beans were almost the same as the lone ones. **Your mix leaned toward the clustered ones.**"
- **How often.** For a fair eye with a wobble of 5%, 68% to 78% of a follow-up's answers have such a note, in 800 batches of each kind. None of 800 harvest batches did. The report's shares aren't affected.

### For the owner to decide

1. **Should a Darkness follow-up miss an eye that's caught by the very darkest beans?** Take an eye with no wobble or skips that counts a bean five times over if it's in the darkest quarter of the dial. It gives the dark half 68% of its weight. One harvest read "A clear pull" in 316 of 400 runs, but a follow-up did in only 115. It read "No pull found" in 248, and "No result" in 37, blaming a slider for not following. Only 5 of the 248 are the last review's bug 1.
2. **Should the wheel keep its four labels in a follow-up?** Two of its quarters, such as "Paler, greener" and "Darker, browner", then hold about 1 bean in 10 that's as labeled, against at least 6 in 10 in a harvest. In the batch above, dark green beans lie beside "Paler, greener". The test that pale beans sit at the top deals only harvests.
3. **Should one kind's pull get a second kind named?** The halves are even, but heaps lie nearer the middle, and small beans pack closer. A steady eye whose weight falls off from the center, as a bell curve with a deviation of a fifth of the patio, also had Crowding read "A clear pull" in 58 of 100 runs of three harvests. One that weighs a bean by how many lie within 7% of the patio's width had Size read so in all 100. With a wobble of 2%, it was 6 and 24. The second kind's half really does get about 54%, though neither eye goes by that kind.
4. **Should stopping short leave a share alone on the sliders too?** README.md says that reaches from 0.25 move no pull by more than 2 points. The sliders' steps break that. For the large eye with no wobble, some pull moved further in 257 of 400 harvests at a reach of 0.25, by up to 9 points, and in 29 at 0.5. The range for Size still held 75% in all but 2.
5. **Should "Forget them" open right under "Start over"?** At 390 by 664 it does, if **Start over** has been scrolled to about 380 pixels from the top. A second tap there is ignored after 0.35 seconds, but after 0.45 it forgot every batch.
