# Cancel the Units

A conversion tutor for the terminal. It asks a question and gives a few facts, and you answer by typing one factor at a time. Units that match are struck out in color, and the ones that remain show what's still needed.

```
How much wall will 1 g of gold cover, once it is beaten into leaf? Answer in m².
• Density of gold: 19.3 g per cm³
• Thickness of the leaf: 100 nm

      1 cm³      1      ? m²·nm
1 g × ────── × ────── × ┄┄┄┄┄┄┄ = ? m²
      19.3 g   100 nm    ? cm³
```

The tutor catches upside-down factors, unsquared lengths and rounded conversions. When the units are right, it shows the answer and compares your chain with a short one. Any valid chain earns the same credit.

## Running it

    stet build
    tmp/main        # new questions each time
    tmp/main 22     # the same questions for everyone who uses this number

It's laid out for 80 by 24 or larger. With 22, the first question is the one above, and these four lines answer it:

    1 cm^3 / 19.3 g
    1 / 100 nm
    1e7 nm / 1 cm
    (1 m / 100 cm)^2

You can type anything that follows from the table and the facts, such as `19300 kg/m3` or `1 h / 3,600 s`.

| Key | What it does |
|-|-|
| Enter | Adds the factor, or goes on to the next question |
| Tab | Shows the unit table. A tall screen always has it |
| ? | Gives the units of a good next factor, and then its numbers |
| ↑ | Takes the last factor back to edit |
| ↓ | Flips what you're typing, or else the last factor |
| ^ | On an empty line, squares the last factor, then cubes it, then undoes that |
| Esc | Clears the line |
| Page Up, Page Down | Scroll a long chain |
| Ctrl-G | Gives up, and shows the short chain |
| Ctrl-Q | Quits |

## What's proved
- Every factor in a chain has exactly the number and the units of some product of the question's facts and the table's lines. The search for that product isn't proved, so what it finds is checked on every call.
- A factor earns one credit exactly when it's accepted and leaves the chain with the units asked for. No question earns two, and credit is never taken away.
- A chain's value is the exact product of its numbers. Rounding it is off by at most half of the last digit that's kept.
- Given the terms above and below the bars, each unit is struck out equally on both sides, and nothing that could cancel is left.
- When only one way up of a conversion cancels anything, the other way is judged upside down, and that one isn't. Nor is the only way up that gets rid of a unit, which is judged fine if it brings in no new one. Telling a conversion from a factor that uses a fact is only tested, and so is turning the judgment into words and a color.

## What's checked as it runs
Before an answer is shown, it's compared exactly with the short chain's. The short chain goes through the same checks as yours.

## What's only tested
- That every factor that does follow is accepted, and that every question can be finished.
- The table, against published sizes, and each topic's answer, against its formula.
- Reading what you type, writing numbers, and that an answer has three figures.
- That a hinted factor is accepted, and draws no warning.
- The rest of the tutor's remarks and hints, the keys, and the drawing, including which factor each struck unit is drawn on.

NOTES.md has the rules, and the decisions that SPEC.md left open. To add a topic, start in src/question.stet, and for a unit, in src/units.stet.
