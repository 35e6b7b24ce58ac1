# Reviews

## 2027-01-09, of cf8209a

I read the code and its claims, and simulated eyes with and without skips, in harvests and in all four kinds of follow-up, with mixes on the sliders' 1% steps. In Chromium I played both bugs below, filled the storage and freed it, dragged off the pad, and looked at a skip's answer at 320 by 568 and 667 by 320. I didn't try two tabs or damaged saves, which the project's tests cover.

"The large eye" counts large beans three times over. Mixes are (Green to Brown, Dark to Pale), from 0 to 1000.

### Bugs

**1. A follow-up says "No pull found", and "0% to 100%", when its mixes rule out a fair share.**

- **Input.** A fair eye has played a harvest, and the large eye has played one Size follow-up, so the headline is "Large beans pull your eye". Follow up Size again, with the batches of `eyes.followed_up(:large, 618)` in order. Mix (760, 530), (720, 440), (720, 510), (670, 530), (480, 520), (410, 520), (500, 490) and (440, 550). That's the large eye with a wobble of 2%, and no skips.
- **Right answer.** "A clear pull", and the same headline. README.md says that the range is every whole share that the mixes don't rule out at 99%. By the program's own test, `weighing.rules_out`, these rule out every share from 9% to 71%. Its best fit is 75%, give or take 6.
- **What it did.** "No pull found. Large beans got about 75% of your weight, and very likely 0% to 100%." The headline became **"Your eye weighs the beans evenly"**.
- **With two skips,** seed 669 does the same: (710, 520), skip, (720, 460), skip, (520, 510), (460, 500), (510, 460), (460, 490). The fit is 78%, give or take 4.
- **How often.** It happens for all four kinds, and skips make it far more common. These are the large eye's Size follow-ups that read "No pull found" with 50% ruled out, of 3,000 each:

  | Wobble | No skips | One | Two |
  |-|-|-|-|
  | 2% | 1 | 4 | 46 |
  | 5% | 10 | 55 | 233 |

**2. With only two skips, a report that was given is taken away by the next good batch.**

- **Input.** The large eye, with no wobble, plays `batch.deal(Recipe.all[i % 8], i)` for i from 0 to 12, and skips the fifth and sixth. Open **Your eye** after each.
- **Right answer.** A report after every batch from the ninth on. The ticket and README.md's "Skips" both say that with seven or more batches that weren't skipped, it's worked out from those.
- **What it did.** After 9 and 10 batches, "Large beans pull your eye", at 72% to 78% after the tenth. After 11 and 12, "Too soon to blame any bean", with every card "Not weighed yet." After 13, the report was back.
- **How often.** In 98 of 3,000 notebooks of 11 batches with two random skips. README.md's "Decisions" does make an exception for one-sided batches, which the owner hasn't ruled on. It reports that for three skips, and doesn't say that a report can be withdrawn.

### For the owner to decide

1. **Should a follow-up that shows nothing outrank a clear pull?** Apart from bug 1, a range can really be 0% to 100%. That still reads "No pull found", which drops a hint or an earlier follow-up's pull from the headline. With a wobble of 5% and two skips, an eye that counts dark beans three times over got that range in 26% of 3,000 Darkness follow-ups, of which bug 1 is 4 points.
2. **Should one mix at an end cost the whole result, after a skip?** With one skip in a harvest, or two in a follow-up, a single slider at its end withholds it, and the page says "too often". A steady hand that goes 1.5 times too far lost its report in 39 of 200 harvests with one skip, and in none without. At twice too far it was 157, against 20.
3. **Is a false blame rate of 4% to 5% acceptable after many skips?** An eye that counts only the darkest or the palest beans five times over had size, position or crowding blamed that often, with half of two harvests skipped. With no skips it was none in 1,000. Among the batches that counted, size and color correlated by up to 0.36.
4. **Should a real mix at the start be a skip?** The large eye's true mix rounds to the start in about 1 Size follow-up in 150. After two real skips, that gives "No result".
5. **Should a tap in the middle of the pad be a skip?** One pixel off center, both sliders still read their start, but the mix is (503, 500) and counts as a real guess.
