# Cancel the Units

Cancel the Units is a terminal program that helps science students practice unit conversions. It asks a question and gives a few facts, and you answer by typing one factor at a time. Units that match are struck out in color, and the ones that remain show what's still needed. A teacher can also write a sheet of problems for it, and print their answers.

```
How much wall will 1 g of gold cover, once it is beaten into leaf? Answer in m².
• Density of gold: 19.3 g per cm³
• Thickness of the leaf: 100 nm

      1 cm³      1      ? m²·nm
1 g × ────── × ────── × ┄┄┄┄┄┄┄ = ? m²
      19.3 g   100 nm    ? cm³
```

## Running it
You need Stet, and a terminal of 80 by 24 or larger. Build the program in this folder, and start it:

    stet build
    tmp/main 22

The number is a seed, which gives the same questions to everyone who uses it. Leave it out to get new questions each time. With 22, the first question is the one above. The tutor has written the starting amount, so type these four factors, and press Enter after each:

    1 cm^3 / 19.3 g
    1 / 100 nm
    1e7 nm / 1 cm
    (1 m / 100 cm)^2

The chain now has exactly the units asked for, so the tutor shows `Answer: about 0.518 m²   exactly 100/193 m²`, and compares your chain with a short one. Any valid chain earns the same credit, with or without hints. Press Enter for the next question, or Ctrl-Q to quit. Nothing is saved, so credit lasts for one sitting.

### Typing a factor
You can type anything that follows from the unit table and the facts, such as `19300 kg/m3` or `1 h / 3,600 s`. The slash is the fraction's bar, so `1/100 nm` is 1 over 100 nm. Negative powers work too: `19.3 g cm^-3` is `19.3 g / cm³`, and `(100 nm)^-1` is `1 / 100 nm`. Any number in a product can be a price, as in `12 x $3`.

A false factor is refused, and the tutor says why, such as that it has a miscopied power or a rounded conversion. A true factor that's upside down, or leaves a length unsquared, is accepted with a warning.

The table has the US kitchen measures: `qt`, `cup` or `cups`, `tbsp`, `tsp` and `oz`. You can also type quart, tablespoon, teaspoon and ounce, with or without an s. An ounce is a weight, and there's no fluid ounce.

| Key | What it does |
|-|-|
| Enter | Adds the factor, or goes on to the next question |
| Tab | Shows the unit table. A tall screen always has it |
| ? | Gives the units of a good next factor, and then its numbers |
| ↑ | Takes the last factor back to edit. It replaces whatever is on the line, which makes it a quick undo |
| ↓ | Flips what you're typing, or else the last factor |
| ^ | On an empty line, squares the last factor, then cubes it, then undoes that |
| Esc | Clears the line |
| Page Up, Page Down | Scroll a long chain, the table, or a sheet's long problem |
| Ctrl-G | Gives up, and shows the short chain |
| Ctrl-Q | Quits |

## Your own problems
A sheet is a UTF-8 text file with 1 to 100 problems. Blank lines, and lines that begin with #, are ignored. To try one, save this as week3.txt:

```
# Week 3
Problem: Cough syrup
Story: A dose is 2 tsp. How much of the drug is that?
Unit: tsp
Start: 2 tsp
Answer in: mg
Fact: Teaspoon: 5 mL per tsp
Fact: Strength: 160 mg per 5 mL
```

Then `tmp/main --sheet week3.txt --key` prints its key, which has each problem's answer and a short chain:

```
1. Cough syrup: 320 mg
  5 mL / 1 tsp
  160 mg / 5 mL
```

A student runs `tmp/main --sheet week3.txt`, which asks the problems once each, in order. Enter after the last one, or Ctrl-Q at any time, prints results to hand in, such as `1. Cough syrup: solved in 2 factors, with hints`. Ctrl-C prints them too, and exits with 130.

Each problem begins with `Problem:` and a title of up to 40 characters. Its other lines come in any order.

| Line | How many | What it has |
|-|-|-|
| `Story:` | One | Up to 300 characters |
| `Start:` | One | An amount, written like a typed factor, with no power on the whole |
| `Answer in:` | One | Units alone, such as `m/s` or `1/s` |
| `Fact: LABEL: FACTOR` | Up to six | A label of up to 40 characters with no colon, and a factor with no power on the whole |
| `Unit: NAME` or `Unit: NAME PLURAL` | Up to four | A new unit for this problem only. A name is 1 to 12 letters from A to Z, and isn't `per`, `x`, `e`, `E` or already a unit, other than a kitchen measure |

The whole sheet is checked first, and each faulty problem gets a line such as `week3.txt:8: reason`. A problem is faulty too if it can't be finished, starts with the units asked for, or needs a power above 9 in its short chain.

### Numbers that could mean two things
Two ways of writing a number are faults in a start or a fact, though a student can still type them.
- **One is a fraction such as `1/4 in`,** with only a number above its slash, and a digit touching the slash on each side. Write `0.25 in`, or `1 per 4 in` if that's what you mean. `1 / 4 in` is 1 per 4 inches too, and `120/min` and `$6/1000 sheets` are fine.
- **The other is a raised dot such as `19·3`,** where a `·` or `⋅` touches a digit on each side. Use a point for decimals, and × to multiply. The dot is fine before a power of ten, as in `3·10^8` or `3·10⁸`.

### Your own teaspoon or cup
The kitchen measures need no `Unit:` line. But a problem can take any word for one as a unit of its own, as the cough syrup does for a teaspoon of 5 mL. In that problem `tsp` is the new unit, and the table's is always shown and typed with `US_`, as in `US_tsp`.

That measure's other words, such as `teaspoons`, are then refused in that problem, both in the sheet and when a student types them, since they could mean either. So write `Unit: cup cups` if you use both. The other measures, and other problems, don't change.

### A fact has to relate something new
Each fact counts as 1, so two for the same kind of thing would contradict each other. A fact is therefore refused if its units cancel, or if the table and the facts above it already relate them, or a power of them, even if the numbers agree. So a problem can't have a second length, or `15 mg / kg`. To get round this, give one of the things a unit of its own:

```
Problem: A child's dose
Story: A child weighs 20 kg. How much of the drug is one dose?
Unit: kgbody
Start: 20 kgbody
Answer in: g
Fact: Dose: 15 mg / kgbody
```

## Limits
- **A key may leave facts out or use one several times, so a teacher should read it.** The dose above is 0.300 g. With `Start: 20 kg` there's no fault, but the key is 20,000 g, and doesn't use the fact. Likewise, a problem that goes from `30 mi/gal` to `L/km` can't be finished, but if it also has `Fact: Trip: 300 km`, its key uses that fact four times.
- **A sitting needs a terminal, so its results can't be sent to a file** or a pipe. A student has to copy them from the screen. A key needs no terminal.
- **Only a slash between digits makes a fraction faulty.** `1÷4 in` and `1/.5 in` are read with no fault, and have their inches below the bar.

## What's proved
These hold for any question and any chain, unless the tutor panics. Apart from the last, they start once your line, the sheet and the table have been read, and they stop before the screen is laid out.

- **Only true factors get into a chain.** A factor is accepted exactly when it has the number and the units of some product of the question's facts and the table's lines, each either way up. It then goes on the end, and a refused one leaves the chain alone. Taking back, flipping and raising change only the last factor, as the keys above say, and raising leaves it as it is if it wouldn't follow with the new power. A chain can't change once its question is solved or given up.
- **Every finished chain earns one credit, and has the same answer.** A factor that's typed, flipped or raised solves the question exactly when it leaves the chain with the units asked for. No question earns two credits, and none is taken away. The answer is the exact product of the chain's numbers, written to three figures with a half rounded up. If rounding lost anything, the exact value is written too.
- **The right units are struck out.** Each unit is struck out equally above and below the bars, and what's left is exactly the chain's units. Each factor is drawn with its own units and powers, struck out if they cancel and in bold if they're left.
- **The remark on a conversion agrees with what it cancels.** A conversion is a factor that follows from the table alone, and this covers one that you type, flip or raise without finishing the chain. If it cancels nothing, but would if it were flipped, you get a warning that begins "True, but upside down". It isn't called upside down if it's the only way up that cancels something, or the only way up that gets rid of a unit altogether. In that last case it gets no warning at all, unless it brings in a new unit.
- **Mending a miscopied power works.** When the tutor finds a power to check, your factor and one of the facts have the same unit with different powers. With the fact's power in place of yours, and the same numbers, the factor is accepted.
- **A sheet's problems are kept apart.** Only the facts and the new units of the problem that's being asked count, and each next problem starts with no factors and no hints. The credit is the number of problems that are recorded as solved.
- **A problem's own cup is never taken for the table's.** Once a problem has a unit of its own under any word for a kitchen measure, looking up a word that doesn't begin with `US_` never finds the table's measure.

src/spelling.stet says what the proofs take a written number to mean. The longer proofs are in src/proofs/.

## What's checked as it runs
The program checks that a question's facts can't contradict each other or the table, and that its short chain is finished and goes through the same checks as yours. Before a sheet starts, it types each key's factors into the tutor, and checks that they solve the problem with the key's answer.

## What's only tested
- **The table and the questions** are tested against published sizes, the units' other names and each topic's formula. It's also only tested that every generated question can be finished, and that the tutor doesn't panic.
- **Reading a factor** is only tested. That includes splitting it into words, finding the `US_` words and a problem's own, negative powers, products in any order, and entering again a factor that was taken back.
- **Reading a sheet** is only tested. That includes its `Unit:` lines and kitchen measures, that nothing is read from one problem into another, which faults are found and in what words, and that a fact is refused only if its units are already related.
- **The other remarks, and the hints,** are only tested. That includes every remark on a factor that uses a fact, spotting an unsquared length or a miscopied power, the reason for refusing a factor, and the wording. So is the rule that a hinted factor is accepted with no warning, which has one exception in NOTES.md.
- **The screen and the keys** are only tested. That includes the layout, the colors, the wording of questions and facts, the numbers in a drawn factor, the units that are named as left or needed, the words around the answer, and that all of a long problem can be read at 80 by 24. So is writing an exact value as a decimal if it can be, and otherwise in lowest terms.
- **The printed key and results** are only tested. That includes whether each problem is recorded as solved or given up, in how many factors and whether with hints, and that Ctrl-C and Ctrl-Q print the same results.

## Changing it
NOTES.md has the rules that must always hold, and the smaller ones that this page leaves out. To add a topic, start in src/question.stet, and for a unit, in src/units.stet. To check a change, run `stet prove --thorough`, and then `stet test --thorough --scripts`.
