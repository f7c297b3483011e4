# Notes

## Open questions about the spec
- **Should more ways of writing a unit be read?** `19.3 g cm^-3` is refused, with advice to use the slash. So are "secs", "mins" and "yrs", though "hrs" and "lbs" are read. The alternative is to read them all.
- **Should ↑ wait until the line is empty?** It replaces whatever is being typed, so pressing it twice drops a factor for good. That makes it a quick undo, but a slip loses the line.
- **Should a fact that's copied with the wrong power get a remark of its own?** For `1 cm² / 19.3 g` the tutor says that the units go together but the number is wrong, and names the density and the thickness. That's true, but it could point at the power instead.

## Rules that must always hold
1. A factor gets into my chain only if it follows from the unit table or this question's facts.
2. A factor that does follow is never refused, and any chain that reaches the units asked for earns one credit, however long it is.
3. Every finished chain for a question has the same answer, and it's the right one.
4. Nothing is rounded until the answer is displayed, and then it's rounded correctly.
5. A unit is struck out only against the same unit on the other side of the bar, and what isn't struck out is exactly what's left.
6. Every question can be finished, and the short chain that I'm shown is one that the tutor would accept from me.
7. When only one way up of a conversion cancels anything, the tutor calls the other way upside down, and never that one. A conversion is a factor that follows from the table alone.
8. A factor that the tutor's own hint has just given me never draws a warning.

## Other rules
- A true factor that's upside down or unsquared is accepted with a warning. A false one, such as `100 m / 1 cm`, is refused.
- A rounded conversion, such as `1.609 km / 1 mi`, is refused, and the tutor gives the exact number.
- The tutor writes the starting amount, and the student types the factors.
- If a conversion leaves none of one of the chain's units, and flipped it wouldn't do that for any, it isn't upside down. If it also brings in no unit that the chain lacked, it draws no warning at all.
- Where neither that nor rule 7 decides, and for any factor that uses a fact, a factor is upside down if it leads away from the answer, and flipped it would lead toward it or be the only way up that cancels.
- A conversion that cancels part of an area or a volume is unsquared if raising it would leave less to do. It's also unsquared if it's the right way up but goes against the shortest way to finish, unless it gets rid of another unit.
- In a typed factor the slash is the fraction's bar, so `1/100 nm` is 1 over 100 nm. Numbers and the powers of units are positive, and units are case-sensitive.
- A typed power goes from 1 to 9, and a number has at most 99 digits and a power of ten up to 99. Zeros that only place the point don't count as digits. The limits are on each side of the bar once it's multiplied out, and a power on the whole factor comes on top of them. Otherwise a few keys could hang the tutor. These are the only limits on rule 2, and a factor that's taken back is always within them.
- A year is 365.25 days, a gallon is the US one, and the answer has three significant figures, with a half rounded up.
- The first question is about gold leaf, and then every topic comes up once before any repeats. Some questions give a fact that isn't needed.
- A fact with no "per", such as a thickness, is a factor by itself: `100 nm` or `1 / 100 nm`. The starting amount isn't a fact.
- A chain is finished as soon as its units are exactly those asked for, so cm² won't do for m². After that it can't be changed.
- If a fact is an area, a squared factor can follow where its root doesn't. Pressing ^ then leaves it squared, and says why.
- Nothing is saved. Credit lasts for one sitting.
- The short chain uses the facts and the table's lines just as they're given, each once, with a power if it needs one. A student can beat it by combining them, as in `1 h / 3600 s`.
- Hints cost no credit. A power above 9 is given over several hints, so that each can be typed.
- A true factor that uses a fact the answer doesn't need, or uses it more often than is needed, is accepted with a warning. It has to be taken back or cancelled before the chain can finish.
- Each fact in a combined factor is judged by itself. If one is the right way up and another isn't, the warning says to take the factor back, and not to flip it.
