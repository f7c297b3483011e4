# Reviews

## 2027-01-06, after the kitchen measures (fc0f282)
I found no bug. But two rules that work as they're written can give a teacher a wrong key with no warning. They're the first two for the owner, below.

### What I tried
- 4,852 random problems, with kitchen measures, rates, areas and volumes, against a separate model in exact fractions. Each true factor was accepted and each false one refused. Hints then finished every chain with the model's answer, and drew no warning. Nor did they on 830 problems with tangled units.
- 468 sheets that take kitchen names for their own units, and that work in the build from before the ticket. Each has the same key.
- The largest sheet, and 3,000 problems with six facts of up to 20 units a side and powers up to 9. Those were all refused with a fault, and none panicked.
- A sheet through a link and a pipe, twice over, emptied during a sitting, in UTF-16 and Latin-1, with bare carriage returns, and with emoji and no-break spaces. Also a folder as the sheet, and a key sent to a full disk.
- On a terminal, at 80 by 24 and taller: scrolling the table and a long chain, the `US_` names, flipping twice, taking back, keys after a question is solved, and recipe spellings such as `Tbsp`, `T`, `tsp.`, `fl oz` and `½ cup`.

### For the owner to decide
README.md or NOTES.md allows each of these. The worst is first. Each sheet also needs its `Problem:` and `Story:` lines.

1. **The plural of a problem's own kitchen unit is silently the US one.** Should that be a fault, as it was before the ticket?
   ```
   Unit: tablespoon
   Start: 2 tablespoons
   Answer in: mL
   Fact: Spoon: 20 mL / tablespoon
   ```
   The teacher means 40.0 mL, and the key says about 29.6 mL. The start is drawn as `2 tbsp`, with no `US_` to give it away, and a student who types `20 mL / tablespoon` is told that the answer doesn't need that fact. Likewise `Unit: cup`, with `2 cups` and `250 mL / cup`, gives 473 mL for 500, though that key does show `US_cups`.
2. **A recipe's fraction puts its unit below the bar.** Should a sheet be allowed to write one?
   ```
   Start: 2 cups
   Answer in: in^2
   Fact: Thickness: 1/4 in
   ```
   The teacher means 115.5 in², which `0.25 in` gives, and the key says about 7.22 in². The fact is shown as "1 per 4 in", and the student's `1 / 0.25 in` is refused. `Start: 1/2 cup` with `0.25 in` gives 3.38×10⁻⁵ in² for 28.9. With `Answer in: tsp` and no fact, that start is caught, as a problem that can't be finished.
3. **Ctrl-C loses a sheet's results.** I solved a problem and pressed it, and nothing was printed. Nothing is saved either, so a student who quits that way has to do the sheet again. Should it print them, as Ctrl-Q does?
4. **"Check the power" can mislead when the power is on parentheses.** With seed 22, `1 / (10 nm)^2` is told that the fact "has nm, not nm²". Changing the only power on the line gives `1 / (10 nm)^1`, which is refused too. Is that close enough to rule 10?

### Too contrived to count
Six facts that each have 99 sevens on both sides, where five lead to the next unit to the power 9 (`N b^9 / N a`, and so on) and the last is `N / N atom`, make `(1 a^9)^9` a true factor. Accepting it took 51 s and 1.1 GB. With 1000 for N it takes under a second.

## 2027-01-06, a second look at the same code (6d64159)
I found one small bug, in reading a price. I looked mainly where the review above didn't: the built-in questions, the tutor's remarks, ways to write a number, and the terminal. Each sheet below also needs its `Problem:` and `Story:` lines.

### The bug: after a times sign, `$3` is read as dollars³
```
Start: 12 x $3
Answer in: h
Fact: Wage: $15 / h
Fact: Shift: 8 h
```
The right answer is 2.40 h, since 12 × $3 is $36. That's the key for `$3 x 12`, `12 x 3 dollars` and `$36`. But for this sheet `--key` says `about 5.56×10⁻⁵ h`, with no fault. So it does with `*` or `×`. Without the unneeded shift, the sheet is refused, because nothing leads "from dollars³ to h".

A student's true factor is refused too, against rule 2. With seed 22:
- In "A tower of paper", `2 x $6 / 1000 sheets` gets "Neither the table nor the facts say that 2 dollars⁶ goes with 1,000 sheets." It should be accepted, as `$6 x 2 / 1000 sheets` and `2 x 6 dollars / 1000 sheets` are.
- In "Road trip", `6.4 x $1.89 / 100 km` gets `I can't read the part from ".89 / 100 km"`. It should solve the question, as `$1.89 x 6.4 / 100 km` does.

### What I tried
- The built-in questions, on a terminal, with 7,435 true conversions, 4,228 false ones and 5,217 hints. Each conversion was rightly accepted or refused, each correction was true in a separate exact model, and no hint drew a warning. Pressing ↓ or ^ whenever a remark said to never went round in a circle.
- About 70 sheets with odd numbers, powers, prices and units, answers with no units, and a teacher's likely slips. Also a byte order mark with Windows line endings, and odd seeds and options.
- About 11,800 random keys, clicks, pastes, bad bytes and resizes, down to 1 by 1, with no panic. Also a paste of 100 KB, editing after ↑ and ↓, keys typed ahead past a sheet's end, signals, and closing the terminal.
- The longest problem in double-width characters at five sizes, and scrolling a long chain back to its start at each height from 24 to 41.

### For the owner to decide
The worst is first. The first two give a wrong key with no warning.

1. **A key may ignore every fact, or use one several times.** So a teacher's slip can get an answer and not a fault. Should `--key` warn of either?
   - README.md's dose problem, with `Start: 20 kg` in place of `20 kgbody`, has the key 20,000 g where 0.300 g is meant. `Start: 44 lb` goes wrong in the same way, and `Fact: Body: 1 kgbody / kg` is refused as a cure.
   - `Start: 30 mi/gal` with `Answer in: L/km` is refused, since a start can't be flipped. Add an unneeded `Fact: Trip: 300 km`, and the key uses `(300 km)⁴` to give about 1.03×10³⁵ L/km, where 0.0784 is meant.
2. **A raised decimal point multiplies.** With `Start: 2 mL`, `Answer in: g` and `Fact: Density: 19·3 g/mL`, as some British books write 19.3, the key is 114 g where 38.6 is meant. Should a `·` between two digits be refused?
3. **Results can't be sent to a file.** `--sheet week3.txt > results.txt` and `| tee results.txt` both stop with "can't use the terminal", so a student has to copy the results from the screen to hand them in.
4. **"micrometre" isn't read,** though metre, kilometre, centimetre, millimetre, nanometre and micrometer are.
