# Notes

## Rules that must always hold
1. A factor gets into my chain only if it follows from the unit table or this question's facts.
2. A factor that does follow is never refused, and any chain that reaches the units asked for earns one credit, however long it is.
3. Every finished chain for a question has the same answer, and it's the right one.
4. Nothing is rounded until the answer is displayed, and then it's rounded correctly.
5. A unit is struck out only against the same unit on the other side of the bar, and what isn't struck out is exactly what's left.
6. Every question can be finished, and the short chain that I'm shown is one that the tutor would accept from me.
7. When only one way up of a conversion cancels anything, the tutor calls the other way upside down, and never that one. A conversion is a factor that follows from the table alone.
8. A factor that the tutor's own hint has just given me never draws a warning, except where no hint can keep rule 7 too (see Hints, below).
9. Whether I write a factor with a slash or with negative powers, the tutor treats it just the same.
10. When the tutor tells me to check a power, changing that one power as it says gives a factor that it accepts.
11. A sheet is either refused before it starts, or every problem in it can be finished, and typing the key's factors solves it with the key's answer.
12. Nothing from one problem, neither a fact nor a unit, counts in another.
13. The kitchen measures have their exact US sizes, so 768 tsp make a gallon.
14. A problem can take any word for a kitchen measure as a unit of its own. That word then means its own unit, and no word without `US_` ever means the table's measure.
15. A product of numbers and prices means the same in any order.
16. Whether I leave a sheet by Ctrl-C or Ctrl-Q, I get the same results.

## Other rules

### Typing a factor
- **Numbers and units.** Numbers are positive, and units are case-sensitive. "secs", "mins", "wks" and "yrs" are read, but "ms" is no unit. A year is 365.25 days, and a gallon is the US one.
- **Prices.** Each brings in one dollar, so `$2 x $3` is 6 dollars². A price can only come where a number can, and digits straight after `$` are never a power, so neither `12 $3` nor `2 kg x $3` can be read. `12 $^3`, `12 $³` and `12 $-3` have powers.
- **Negative powers.** One on a unit moves it across the bar, and numbers stay where they were typed, so `1 / 19.3 g cm^-3` is `1 cm³ / 19.3 g`. The tutor always writes a bar, with each side's units in the order typed, and `cm^3 cm^-1` is `cm³ / cm`. One on a number other than 10, or on parentheses around just a part of the factor, is refused, as in `100^-1 m` and `1 / (100 nm)^-1`.
- **Limits.** A power goes from 1 to 9 or from -1 to -9, and a number has at most 99 digits and a power of ten up to 99. Zeros that only place the point don't count as digits. The limits are on each side of the bar once it's multiplied out and its units have moved, and a power on the whole factor comes on top of them. These are the only limits on rule 2, and a factor that's taken back is always within them.

### Questions and chains
- **Topics.** Without a sheet, the first question is about gold leaf, and then every topic comes up once before any repeats. Some questions give a fact that isn't needed.
- **Facts.** One with no "per", such as a thickness, is a factor by itself: `100 nm` or `1 / 100 nm`. The starting amount isn't a fact. If a fact is an area, a squared factor can follow where its root doesn't, and ^ then says why it stays squared.
- **The short chain** uses the facts and the table's lines just as they're given, each once, with a power if it needs one. A student can beat it by combining them, as in `1 h / 3600 s`.
- **Hints.** A power above 9 is given over several hints, so that each can be typed. If every factor that's still needed is a conversion that would be called upside down, a hint gives them all as one factor. If that's too big to type, it gives the first, which rule 7 calls upside down.

### Remarks
- **Upside down.** Where the rules for conversions in README.md don't decide, and for any factor that uses a fact, a factor is upside down if it leads away from the answer, and flipped it would lead toward it or be the only way up that cancels. Each fact in a combined factor is judged by itself, so if one is the right way up and another isn't, the warning says to take the factor back, and not to flip it.
- **Unsquared.** A conversion that cancels part of an area or a volume is unsquared if raising it would leave less to do. It's also unsquared if it's the right way up but goes against the shortest way to finish, unless it gets rid of another unit. A problem's own unit never counts as a length.
- **An unneeded fact.** A factor that uses a fact the answer doesn't need, or uses it more often than is needed, gets a warning. It has to be taken back or cancelled before the chain can finish.
- **A rounded conversion,** such as `1.609 km / 1 mi`, is refused with the exact number.
- **A miscopied power.** A refused factor that would be one of the facts, either way up, if just one of its units had another power is told so: `Check the power: "Density of gold" has cm³, not cm².` The remark names the first fact that fits, and the unit in the singular. Each side's number has to equal the fact's, however it's written, and a power on the whole is left out. The factor is judged as it's drawn, so `1 / (10 nm)^2` is `1 / 100 nm²`. A repeat of the starting amount gets its own remark, and a unit on the wrong side of the bar, as in `19.3 g cm³`, doesn't count.

### Sheets
- **Text.** Lengths count Unicode code points, and the words before a colon are case-sensitive. A title, a story or a label can have any fraction or dot, but no control character, such as a tab or a mark that changes the direction of text.
- **Powers and numbers.** A fact or a start can't have even `^1` or `^-1` on the whole, though its units can have negative powers. `Answer in:` can have a power on the whole, but no number, except 1 as the whole top.
- **Raised dots.** A power of ten is 10 with a power on it, so `3·1e8` and `3·100` are faults. So is `$3·12`, though `12·$3` isn't.
- **New units.** One is read only by its name and its plural, which may be the same word. If its `Unit:` line is faulty, the fault is given there, and not at a line that uses the unit.
- **Kitchen measures.** `US_` can go before any word for a measure that the problem has taken, as in `US_ounces`, and before no other unit. Two `Unit:` lines can take different words for one measure, and the reason for refusing a third word names both units.
- **Facts** may share all their units, as `80 g / m²` and `0.8 g / cm³` do, so long as none can be made from the others.
- **The screen.** A long problem scrolls along with the chain or the table. A factor that's wider than the screen goes on in the next row, whereas without a sheet it's cut off. An answer takes at most four rows, and the key has all of it.
- **Results.** A solved problem's count of factors is that of its finished chain. A signal ends a sheet with no results.
