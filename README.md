# Cancel the Units

A conversion tutor for the terminal. It asks a question and gives a few facts, and you answer by typing one factor at a time. Units that match are struck out in color, and the ones that remain show what's still needed.

```
How much wall will 1 g of gold cover, once it is beaten into leaf? Answer in m².
• Density of gold: 19.3 g per cm³
• Thickness of the leaf: 100 nm

      1 cm³      1      ? m²·nm
1 g × ────── × ────── × ┄┄┄┄┄┄┄ = ? m²
      19.3 g   100 nm    ? cm³
```

The tutor catches upside-down factors, unsquared lengths, miscopied powers and rounded conversions. When the units are right, it shows the answer and compares your chain with a short one. Any valid chain earns the same credit.

## Running it

    stet build
    tmp/main        # new questions each time
    tmp/main 22     # the same questions for everyone who uses this number
    tmp/main --sheet week3.txt          # your own problems
    tmp/main --sheet week3.txt --key    # their answers and short chains

It's laid out for 80 by 24 or larger. With 22, the first question is the one above, and these four lines answer it:

    1 cm^3 / 19.3 g
    1 / 100 nm
    1e7 nm / 1 cm
    (1 m / 100 cm)^2

You can type anything that follows from the table and the facts, such as `19300 kg/m3` or `1 h / 3,600 s`. Negative powers work too: `19.3 g cm^-3` is `19.3 g / cm³`, and `(100 nm)^-1` is `1 / 100 nm`. Any number in a product can be a price, as in `12 x $3`.

The table has the US kitchen measures: `qt`, `cup` or `cups`, `tbsp`, `tsp` and `oz`. You can also type quart, tablespoon, teaspoon and ounce, with or without an s. An ounce is a weight, and there's no fluid ounce.

| Key | What it does |
|-|-|
| Enter | Adds the factor, or goes on to the next question |
| Tab | Shows the unit table. A tall screen always has it |
| ? | Gives the units of a good next factor, and then its numbers |
| ↑ | Takes the last factor back to edit. It replaces whatever is on the line, which makes it a quick undo |
| ↓ | Flips what you're typing, or else the last factor |
| ^ | On an empty line, squares the last factor, then cubes it, then undoes that |
| Esc | Clears the line |
| Page Up, Page Down | Scroll a long chain, the table, or a sheet's long problem |
| Ctrl-G | Gives up, and shows the short chain |
| Ctrl-Q | Quits |

## Your own problems
A sheet is a UTF-8 text file with 1 to 100 problems. Blank lines, and lines that begin with #, are ignored.

```
# Week 3
Problem: Cough syrup
Story: A dose is 2 tsp. How much of the drug is that?
Unit: tsp
Start: 2 tsp
Answer in: mg
Fact: Teaspoon: 5 mL per tsp
Fact: Strength: 160 mg per 5 mL
```

Each problem begins with `Problem:` and a title of up to 40 characters. Its other lines come in any order.

| Line | How many | What it has |
|-|-|-|
| `Story:` | One | Up to 300 characters |
| `Start:` | One | An amount, written like a typed factor, with no power on the whole |
| `Answer in:` | One | Units alone, such as `m/s` or `1/s` |
| `Fact: LABEL: FACTOR` | Up to six | A label of up to 40 characters with no colon, and a factor with no power on the whole |
| `Unit: NAME` or `Unit: NAME PLURAL` | Up to four | A new unit for this problem only. A name is 1 to 12 letters from A to Z, and isn't `per`, `x`, `e`, `E` or already a unit, other than a kitchen measure |

The whole sheet is checked first, and each faulty problem gets a line such as `week3.txt:8: reason`. A problem is faulty too if it can't be finished, starts with the units asked for, or needs a power above 9 in its short chain.

The problems are asked once each, in order. Enter after the last one, or Ctrl-Q at any time, prints results to hand in, such as `1. Cough syrup: solved in 2 factors, with hints`. Ctrl-C prints them too, and exits with 130.

### Numbers that could mean two things
These are faults in a start or a fact. A student can still type them.
- **A fraction such as `1/4 in`,** with only a number above its slash, and a digit touching the slash on each side. Write `0.25 in`, or `1 per 4 in` if that's what you mean. `1 / 4 in` is 1 per 4 inches too, and `120/min` and `$6/1000 sheets` are fine.
- **A raised dot such as `19·3`,** where a `·` or `⋅` touches a digit on each side. Use a point for decimals, and × to multiply. The dot is fine before a power of ten, as in `3·10^8` or `3·10⁸`.

### Your own teaspoon or cup
The kitchen measures need no `Unit:` line. But a problem can take any word for one as a unit of its own, as the cough syrup does for a teaspoon of 5 mL. In that problem `tsp` is the new unit, and the table's is always shown and typed with `US_`, as in `US_tsp`.

That measure's other words, such as `teaspoons`, are then refused in that problem, both in the sheet and when a student types them, since they could mean either. So write `Unit: cup cups` if you use both. The other measures, and other problems, don't change.

### A fact has to relate something new
Each fact counts as 1, so two for the same kind of thing would contradict each other. A fact is therefore refused if its units cancel, or if the table and the facts above it already relate them, or a power of them, even if the numbers agree. So a problem can't have a second length, or `15 mg / kg`. To get round this, give one of the things a unit of its own:

```
Problem: A child's dose
Story: A child weighs 20 kg. How much of the drug is one dose?
Unit: kgbody
Start: 20 kgbody
Answer in: g
Fact: Dose: 15 mg / kgbody
```

## What's proved
These hold for any question and any chain, unless the tutor panics. They start once your line, the sheet and the table have been read, and stop before the screen is laid out. So the table's sizes, the layout, that the tutor never panics, and nearly all of the reading are only tested.

- **What's accepted.** A factor is accepted exactly when it follows. That means it has the number and the units of some product of the question's facts and the table's lines, each either way up.
- **Changing the chain.** An accepted factor goes on the end, and a refused one leaves the chain alone. Taking back, flipping and raising change only the last factor, as the keys above say. Raising leaves it as it is if it wouldn't follow with the new power. A chain can't change once its question is solved or given up.
- **Credit.** A factor that's typed, flipped or raised solves the question exactly when it leaves the chain with the units asked for. That earns one credit. No question earns two, and credit is never taken away.
- **The answer.** A chain's value is the exact product of its numbers, and all the finished chains for a question have the same value. The answer is written as that value to three figures, with a half rounded up. If rounding lost anything, the exact value is written too.
- **Striking out.** Each unit is struck out equally above and below the bars, and what's left is exactly the chain's units. Each factor is drawn with its own units and powers, struck out if they cancel and in bold if they're left.
- **Upside-down conversions.** A conversion is a factor that follows from the table alone. When you type, flip or raise one, and it doesn't finish the chain:
  - If it cancels nothing, but would if it were flipped, you get a warning that begins "True, but upside down".
  - If it cancels something, and flipped it wouldn't, it isn't called upside down. It may get another warning.
  - If it gets rid of a unit altogether, and flipped it would get rid of none, it isn't called upside down. If it also brings in no new unit, it gets no warning at all.
- **A miscopied power.** When the tutor finds a power to check, your factor and one of the facts have the same unit with different powers. With the fact's power in place of yours, and the same numbers, the factor is accepted. Spotting the slip and wording the remark are only tested.
- **Working through a sheet.** Only the facts and the new units of the problem that's being asked count, and each next problem starts with no factors and no hints. The credit is the number of problems that are recorded as solved. What's recorded for each problem is only tested: whether it was solved or given up, in how many factors, and whether with hints.

One thing is proved about the reading too. Once a problem has a unit of its own under any word for a kitchen measure, looking up a word that doesn't begin with `US_` never finds the table's measure. Reading the `Unit:` lines, splitting a line into words, and that the `US_` words and the problem's own are found, are only tested.

src/spelling.stet says what the proofs take a written number to mean. The longer proofs are in src/proofs/.

## What's checked as it runs
- That a question's facts can't contradict each other or the table.
- That the short chain goes through the same checks as yours, and is finished.
- That typing the key's factors solves each problem of a sheet, with the key's answer. They're typed into the tutor before the sheet starts.

## What's only tested
- That every generated question can be finished.
- Reading a sheet, that nothing is read from one problem into another, and which faults are found, in what words. That includes refusing `1/4 in` and `19·3`, and refusing a fact only if its units are already related.
- The printed results and key, that Ctrl-C and Ctrl-Q print the same results, and that all of a long problem can be read at 80 by 24.
- That sheets with their own tsp or cup keep their keys, that the measure's other words are refused there, and that other measures and other problems don't change.
- The table, against published sizes, including the US kitchen measures, the units' other names, and each topic's answer, against its formula.
- Reading what you type, that a factor that's taken back can be entered again, and which key does what.
- That a product of numbers and prices means the same in any order.
- That a factor with negative powers is read as the same factor as one with a slash.
- That an exact value is written as a decimal if it can be, and otherwise in lowest terms.
- That a hinted factor is accepted, and draws no warning. NOTES.md has the one exception.
- Every remark on a factor that uses a fact, such as that it's upside down or isn't needed.
- Catching an unsquared length or a miscopied power, and which reason is given for refusing a factor, in what words.
- The rest of the tutor's remarks and hints, and the wording of questions and facts.
- Putting it all on the screen: the layout, the colors, the numbers in a drawn factor, the units that are named as left or needed, and the words around the answer.

NOTES.md has the rules, and the decisions that SPEC.md left open. To add a topic, start in src/question.stet, and for a unit, in src/units.stet.
