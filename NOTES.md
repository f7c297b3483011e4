# Notes

## Open questions about the spec
- **Should `1÷4 in` be a fault on a sheet, as `1/4 in` is?** The rule names only a slash between digits, and rule 14 gives way on nothing else. So `1÷4 in`, `1/.5 in` and `10²/4 in` still have their inches below the bar.

## Rules that must always hold
1. A factor gets into my chain only if it follows from the unit table or this question's facts.
2. A factor that does follow is never refused, and any chain that reaches the units asked for earns one credit, however long it is.
3. Every finished chain for a question has the same answer, and it's the right one.
4. Nothing is rounded until the answer is displayed, and then it's rounded correctly.
5. A unit is struck out only against the same unit on the other side of the bar, and what isn't struck out is exactly what's left.
6. Every question can be finished, and the short chain that I'm shown is one that the tutor would accept from me.
7. When only one way up of a conversion cancels anything, the tutor calls the other way upside down, and never that one. A conversion is a factor that follows from the table alone.
8. A factor that the tutor's own hint has just given me never draws a warning, except where no hint can keep rule 7 too, as is said below.
9. Whether I write a factor with a slash or with negative powers, the tutor treats it just the same.
10. When the tutor tells me to check a power, changing that one power as it says gives a factor that it accepts.
11. A sheet is either refused before it starts, or every problem in it can be finished, and typing the key's factors solves it with the key's answer.
12. Nothing from one problem, neither a fact nor a unit, counts in another.
13. The kitchen measures have their exact US sizes, so 768 tsp make a gallon.
14. Every sheet that worked before the table had the kitchen measures still works, and has the same key, unless a start or a fact has a fraction such as `1/4 in` or a raised dot such as `19·3`, or a line has digits straight after `$` as a power.
15. In a problem that takes a word for a kitchen measure, no word without `US_` ever means the table's measure.
16. A product of numbers and prices means the same in any order.
17. Whether I leave a sheet by Ctrl-C or Ctrl-Q, I get the same results.

## Other rules
- A true factor that's upside down or unsquared is accepted with a warning. A false one, such as `100 m / 1 cm`, is refused.
- A rounded conversion, such as `1.609 km / 1 mi`, is refused, and the tutor gives the exact number.
- A refused factor that would be one of the facts, either way up, if just one of its units had another power is told so: `Check the power: "Density of gold" has cm³, not cm².` Each side's number has to equal the fact's, however it's written, and a power on the whole factor is left out. The remark names the first fact that fits, and a repeat of the starting amount keeps its own.
- That remark is about the factor as it's drawn, so `1 / (10 nm)^2` is `1 / 100 nm²`, where only the nm² is wrong. It names the unit in the singular, as in "has beat, not beat²".
- A unit on the wrong side of the bar, as from a dropped minus in `19.3 g cm³`, isn't a miscopied power. It gets the remark that any other false factor would.
- The tutor writes the starting amount, and the student types the factors.
- If a conversion leaves none of one of the chain's units, and flipped it wouldn't do that for any, it isn't upside down. If it also brings in no unit that the chain lacked, it draws no warning at all.
- Where neither that nor rule 7 decides, and for any factor that uses a fact, a factor is upside down if it leads away from the answer, and flipped it would lead toward it or be the only way up that cancels.
- A conversion that cancels part of an area or a volume is unsquared if raising it would leave less to do. It's also unsquared if it's the right way up but goes against the shortest way to finish, unless it gets rid of another unit.
- In a typed factor the slash is the fraction's bar, so `1/100 nm` is 1 over 100 nm. Numbers are positive, and units are case-sensitive. "secs", "mins", "wks" and "yrs" are read, but "ms" is no unit.
- Each price in a product brings in one dollar, so `$2 x $3` is 6 dollars². Digits straight after `$` are never a power, and a price can only come where a number can, so neither `12 $3` nor `2 kg x $3` can be read. `12 $^3`, `12 $³` and `12 $-3` have powers.
- A unit with a negative power goes to the other side of the bar, and numbers stay where they were typed, so `1 / 19.3 g cm^-3` is `1 cm³ / 19.3 g`. Each side has its units in the order that they were typed, and `cm^3 cm^-1` is `cm³ / cm`. The tutor always writes a bar.
- A negative power on the whole factor flips it. One on a number other than 10, or on parentheses around just a part of the factor, is refused, as in `100^-1 m` and `1 / (100 nm)^-1`.
- A typed power goes from 1 to 9 or from -1 to -9, and a number has at most 99 digits and a power of ten up to 99. Zeros that only place the point don't count as digits. The limits are on each side of the bar once it's multiplied out and its units have moved, and a power on the whole factor comes on top of them. Otherwise a few keys could hang the tutor. These are the only limits on rule 2, and a factor that's taken back is always within them.
- A year is 365.25 days, a gallon is the US one, and the answer has three significant figures, with a half rounded up.
- Without a sheet, the first question is about gold leaf, and then every topic comes up once before any repeats. Some questions give a fact that isn't needed.
- A fact with no "per", such as a thickness, is a factor by itself: `100 nm` or `1 / 100 nm`. The starting amount isn't a fact.
- A chain is finished as soon as its units are exactly those asked for, so cm² won't do for m². After that it can't be changed.
- If a fact is an area, a squared factor can follow where its root doesn't. Pressing ^ then leaves it squared, and says why.
- Nothing is saved. Credit lasts for one sitting.
- The short chain uses the facts and the table's lines just as they're given, each once, with a power if it needs one. A student can beat it by combining them, as in `1 h / 3600 s`.
- Hints cost no credit. A power above 9 is given over several hints, so that each can be typed.
- A true factor that uses a fact the answer doesn't need, or uses it more often than is needed, is accepted with a warning. It has to be taken back or cancelled before the chain can finish.
- Each fact in a combined factor is judged by itself. If one is the right way up and another isn't, the warning says to take the factor back, and not to flip it.
- A sheet's lengths count Unicode code points. A tab inside a title, a story or a label is a control character, and so is a mark that changes the direction of text. The words before a colon are case-sensitive.
- `Answer in:` can't have a number, even 1, except as the whole top, as in `1/s`. It can have a power on the whole.
- A sheet's fact or start can't have `^-1` or `^1` on the whole, though a student may type them. A negative power on a unit is fine.
- After a raised dot on a sheet, a power of ten is 10 with a power on it, so `3·1e8` and `3·100` are faults. So is `$3·12`, though `12·$3` isn't. A title, a story or a label can have any fraction or dot.
- Once a problem takes a word for a kitchen measure, `US_` can go before any word for it, as in `US_ounces`. It can't go before any other unit. Two `Unit:` lines can take different words for one measure, and the reason for refusing a third word names both units.
- A new unit is read only by its name and its plural, which may be the same word. It never counts as a length, so it isn't called unsquared.
- A line that uses a new unit isn't at fault if that unit's own `Unit:` line is. The fault is given at the `Unit:` line.
- Facts may share all their units, as `80 g / m²` and `0.8 g / cm³` do, so long as none can be made from the others.
- If every factor that's still needed is a conversion that would be called upside down, a hint gives them all as one factor. If that's too big to type, it gives the first, which rule 7 has called upside down.
- When a sheet's problem is too long for the screen, Page Up and Page Down scroll it along with the chain or the table. An answer takes at most four rows there, and the key has all of it.
- A signal ends a sheet with no results. Results need a terminal, so they can't be sent to a file or a pipe. A solved problem's count of factors is that of its finished chain.
