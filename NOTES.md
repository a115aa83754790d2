# Notes

## Rules that must always hold
1. Every kilogram that was loaded has been dropped, has been discarded or is still aboard.
2. Feed that stays in the wagon goes into the next load as the mix that it is.
3. From one sheet to the next, no weight is adjusted by more than the nutritionist's limit, even after a count is corrected.
4. A group is never told to be fed an ingredient that's forbidden to it, even one left in the wagon.
5. A report from the robot counts once, however often it's sent.
6. What a group ate is what it was given less what it left, dried by the moisture test for the day that it was loaded, even if that test was entered late.
7. Only the nutritionist (or the manager) changes a ration, a limit, a moisture range, a changeover's plan, a pile's step or what's forbidden.
8. No load carries over an ingredient that's more than 0.1 kg past its ceiling.
9. No moisture test outside its ingredient's range is accepted.
10. A changeover never changes the dry feed that a group's ration asks of any ingredient, even by a gram.
11. While a pile is marked empty, no sheet or next load for today or later asks for it.
12. A changeover is no way round the daily limit, apart from the moistures from which a new pile starts.
13. Issuing a sheet again, with nothing else changed, gives the same weights.
14. A step never changes a ration, or a weight that the robot reported.
15. While the limit allows a gram's move, a step never keeps a weight from reaching its wanted weight or the multiple nearest to it.
16. Restating an appetite never takes a baseline past the new ration's own weight.

## Other rules
Reports
- A report that's sent again unchanged gets the same reply. One that's refused leaves its number free, and one that's accepted can't be changed.
- A drop or a discard of more than is aboard is refused, even by a gram. If its scale drifts, the robot has to report the difference as a load or a discard.
- A report that's dated long ago is accepted, and counts for that day for good.
- A report's `day` is the day that the feed is for. Feed is dried by the pile's latest test on or before its load's `day`.
- A drop of forbidden feed, or a load of more than the books say a pile has, has already happened, so it's recorded. The reply and the intake flag the first, and the second makes the pile's remaining feed negative.
- A drop that's dated before today is flagged if its ingredient was forbidden to the group at any time on that day, so the days on which a ban was set and lifted both count. Other drops go by the bans as they stand. An accepted report keeps its flags.
- Reports, rations, head counts and sheets may be dated up to tomorrow. Tests, stock counts and leftovers may be dated up to today.
- Leftovers can't be more than was dropped to the group that day. They're taken to be the same mix as was dropped. Until they're entered, what was eaten is null.

Sheets
- A wanted weight is the ration's dry feed × cows × appetite ÷ (1 − leftover target) ÷ (1 − moisture), rounded up to the gram.
- Appetite is the percentage of its ration that the group ate on its latest day with leftovers, among the seven before the sheet's. With no such day it's 100. It doesn't fall if no more than the target was left, and is at least 100 if nothing was.
- For appetite, a meal is measured against the ration per cow that the group's sheet for that day was worked out with, and is restated from that ration. If the group wasn't on that sheet, the dated ration is used. The head count is that day's as it now stands. The intake always compares with the dated ration.
- Appetite leaves out the ration's piles that are forbidden when the sheet is worked out, though the intake's percentage doesn't. Those are its piles as written and as that day's sheet split them, and their successors on the meal's day. Meals up to and including the day on which a ban was last lifted go on leaving that ingredient's piles out.
- The daily limit is strict. It measures each pile's wet weight for a group against that group's last sheet, with the corrections for moisture and for leftovers counted together. So heavy rain can take a few days to make up.
- A new ration, head count or split isn't an adjustment, so it moves a weight in full. A split moves each pile's own weight, so if the limit is keeping a pile short, all that it takes over is short too.
- A pile that wasn't on the group's last sheet starts from its ingredient's dry feed there, by that sheet's weights, even if it was forbidden. That's multiplied by the pile's ration dry feed over the ingredient's old one, and by any restating that's allowed, and made wet at the pile's own moisture, rounding up once to the gram. The dry feed is taken by the moistures that the sheet used, or by the tests for its day as they now stand, for all of the ingredient's piles together. It's whichever puts the finished baseline nearer to the wanted weight, and the sheet's on a tie. So it inherits a wrong test that nobody has corrected. If the ingredient is new too, the pile starts from the ration at its present moisture.
- When the ration's total dry feed per cow changes, the last sheet's appetite and a meal's percentage of the old ration are restated. Each is multiplied by the old total over the new, to the nearest hundredth, but kept between what it was and 100. Both totals leave out the piles that are forbidden when the sheet is worked out, and if either is 0 nothing is restated. Feed whose ban has been lifted counts in both.
- The last sheet's weights are then also scaled by its restated appetite over its old one, as part of the new ration, unless that sheet's daily limit was 0. That may move a baseline toward the new ration's own weight, but never past it or away from it. That weight is what would be wanted at an appetite of 100, with the new ration's leftover target, at the pile's moisture on the last sheet, or at its present one if it wasn't on it. Moisture and leftovers are held to the limit from there.
- However many days have passed since the group's last sheet, a weight moves by one limit.
- A new ration or head count revises today's and tomorrow's sheets by itself. A new test or leftover, or setting or ending a step, counts when the weights are next worked out, as when the sheet is issued again.
- A group's weights for a day stand once it has had a drop for that day, or for a later day whose sheet it's on. If today's sheet is first issued once a group is being fed tomorrow's, the group isn't on it. A ban still applies at once, and nothing is added in the banned feed's place.
- A count that changes a group's cows for today or tomorrow has its weights worked out again from that day on, even where feeding has begun, with the ration, tests and leftovers as they now are. What's been dropped still counts toward what's due. A count that changes nothing leaves begun weights standing.
- A group with no cows or no ration isn't on the sheet.
- An old sheet is shown with today's bans. The intake shows what was really dropped, and whether it was forbidden then.

Steps
- The weight that a group would get from a pile with a step, after the daily limit, is rounded to the nearest multiple of the step, with a half going up. One that would round to 0 is left as it is. `wanted_kg` and `baseline_kg` stay to the gram.
- The daily limit outranks the step. If that multiple is past the daily limit of `baseline_kg`, even on a group's first sheet, the weight is rounded the other way, so long as that's within the limit and still a move from the baseline toward what's wanted. Otherwise it's left as it is.
- The rounded weight is kept only if it's the wanted weight's own nearest multiple, with a half going up, or is nearer to the wanted weight than `baseline_kg` is. Otherwise the weight is left to the gram.
- The total, what's due, the pile's daily use and the next sheet's baseline go by the rounded weight. The next load does no rounding of its own.
- A step stays with its own pile in a changeover.

Changeovers
- On its kth day, k ÷ `days` of each ration line for the pile comes from `to`, rounded down to the gram per cow, and the old pile gives the rest. Afterward `to` gives it all. A part that reaches a pile with its own changeover is split again, by itself. Parts for one pile are then added up, and 0 gets no line.
- Rations stay as written. Sheets and the intake's ration use the split.
- Setting, replacing or ending a changeover holds from today, even if its first day is past. Earlier days keep the split that they ended with.
- It revises a group's sheets as a new ration does, from the first of today and tomorrow on which any of its ration reaches that pile. Other groups' sheets are left alone.
- Sending the same plan again changes nothing, even if `to` has since been given a changeover.
- From the day that a pile is marked empty, `to` gives it all, even before the first day. Replacing the plan keeps the mark, and only deleting it clears it. The pile's stock is left alone, and a load from it is still recorded.
- The mark has a group's weights worked out again from the first of today and tomorrow whose sheet has that pile, even where feeding has begun, with the ration, tests and leftovers as they now are. So a pile that's only on tomorrow's sheet leaves today's alone. Marking it again changes nothing.
- The same share of the day's feed then stays due. The drops so far count at their weight times the new total over the old, to the nearest gram. Both totals leave out what's forbidden, and if either is 0 nothing is scaled. Those drops go on counting at that weight after a new head count, and another pile's mark scales it again. The intake and the leftovers go by what was really dropped.

The next load
- What's aboard counts toward the load. It's all discarded first if any of it is forbidden, if an ingredient is more than 0.1 kg past its ceiling, or if the part that has no place in the recipe is more than the daily limit's percentage of the mix, and more than a kilogram.
- Feed aboard from a pile that isn't in the recipe counts, kilogram for kilogram, toward the first of its successors that is, even before the changeover's first day. It keeps its own pile and moisture in the intake and the trace. With no such successor it has no place, even if the recipe has its ingredient.
- An ingredient's ceiling is twice its largest share, by wet weight and over all its piles, of any group's part of that day's sheet, with bans applied. If no group gets it, that's 0. The mix is the drop's weight, or all that's aboard if that's more. A ceiling measures what's aboard, and not what's added.
- Carried feed has no tolerance of its own. So under a daily limit of 0, a load that's a few kilograms off is all discarded.

Piles
- A moisture range includes both its ends, which are each 0 to 99%. It holds for any test that's entered or corrected after it's set, whatever the test's day. Earlier tests stand.
- Remaining days are the dry feed left since the last stock count, divided by the dry feed that the latest sheet takes, rounded down. Where the limit is holding a weight below what's wanted, as after rain, the wanted dry feed counts, even under a limit of 0. A weight that's just the wanted one rounded to its step isn't being held. The days don't foresee how later sheets will round. They're null if the daily dry feed comes to 0.
- A pile's daily dry feed also counts that of each pile that changes over to it, directly or through others, even before the first day.
- A sheet's `running_low` names those of its lines' piles that now have fewer than 7 remaining days. A pile whose days are null isn't named.

Sizes
- There's one barn and one wagon.
- A barn has up to 100 groups of 10,000 cows, and a ration up to 40 piles at 100 kg a cow, before it's split. A report is up to 100,000 kg, a pile 100,000,000 kg, and moisture 99%. The wagon holds up to 1,000 lots, each from one pile on one day.
