# Reviews

## 2027-01-06, after the kitchen measures (fc0f282)
I found no bug. But two rules that work as they're written can give a teacher a wrong key with no warning. They're the first two for the owner, below.

### What I tried
- 4,852 random problems, with kitchen measures, rates, areas and volumes, against a separate model in exact fractions. Each true factor was accepted and each false one refused. Hints then finished every chain with the model's answer, and drew no warning. Nor did they on 830 problems with tangled units.
- 468 sheets that take kitchen names for their own units, and that work in the build from before the ticket. Each has the same key.
- The largest sheet, and 3,000 problems with six facts of up to 20 units a side and powers up to 9. Those were all refused with a fault, and none panicked.
- A sheet through a link and a pipe, twice over, emptied during a sitting, in UTF-16 and Latin-1, with bare carriage returns, and with emoji and no-break spaces. Also a folder as the sheet, and a key sent to a full disk.
- On a terminal, at 80 by 24 and taller: scrolling the table and a long chain, the `US_` names, flipping twice, taking back, keys after a question is solved, and recipe spellings such as `Tbsp`, `T`, `tsp.`, `fl oz` and `½ cup`.

### For the owner to decide
README.md or NOTES.md allows each of these. The worst is first. Each sheet also needs its `Problem:` and `Story:` lines.

1. **The plural of a problem's own kitchen unit is silently the US one.** Should that be a fault, as it was before the ticket?
   ```
   Unit: tablespoon
   Start: 2 tablespoons
   Answer in: mL
   Fact: Spoon: 20 mL / tablespoon
   ```
   The teacher means 40.0 mL, and the key says about 29.6 mL. The start is drawn as `2 tbsp`, with no `US_` to give it away, and a student who types `20 mL / tablespoon` is told that the answer doesn't need that fact. Likewise `Unit: cup`, with `2 cups` and `250 mL / cup`, gives 473 mL for 500, though that key does show `US_cups`.
2. **A recipe's fraction puts its unit below the bar.** Should a sheet be allowed to write one?
   ```
   Start: 2 cups
   Answer in: in^2
   Fact: Thickness: 1/4 in
   ```
   The teacher means 115.5 in², which `0.25 in` gives, and the key says about 7.22 in². The fact is shown as "1 per 4 in", and the student's `1 / 0.25 in` is refused. `Start: 1/2 cup` with `0.25 in` gives 3.38×10⁻⁵ in² for 28.9. With `Answer in: tsp` and no fact, that start is caught, as a problem that can't be finished.
3. **Ctrl-C loses a sheet's results.** I solved a problem and pressed it, and nothing was printed. Nothing is saved either, so a student who quits that way has to do the sheet again. Should it print them, as Ctrl-Q does?
4. **"Check the power" can mislead when the power is on parentheses.** With seed 22, `1 / (10 nm)^2` is told that the fact "has nm, not nm²". Changing the only power on the line gives `1 / (10 nm)^1`, which is refused too. Is that close enough to rule 10?

### Too contrived to count
Six facts that each have 99 sevens on both sides, where five lead to the next unit to the power 9 (`N b^9 / N a`, and so on) and the last is `N / N atom`, make `(1 a^9)^9` a true factor. Accepting it took 51 s and 1.1 GB. With 1000 for N it takes under a second.
