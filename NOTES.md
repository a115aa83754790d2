# Notes

README.md explains the words that are used here, and gives the main rules and the known limits.

## Rules that must always hold
1. Every kilogram that was loaded has been dropped, has been discarded or is still aboard.
2. Feed that stays in the wagon goes into the next load as the mix that it is, but no load carries over an ingredient that's more than 0.1 kg past its ceiling.
3. From one sheet to the next, no weight is adjusted by more than the nutritionist's limit, even after a count is corrected. A changeover is no way round that, apart from the moistures from which a new pile starts, and from rounding up to the gram, which adds up under a limit of 0.
4. A group is never told to be fed an ingredient that's forbidden to it, even one left in the wagon.
5. A report from the robot counts once, at the weight that it gave, however often it's sent.
6. What a group ate is what it was given less what it left, dried by the moisture test for the day that it was loaded, even if that test was entered late.
7. Only the nutritionist (or the manager) changes a ration, a limit, a moisture range, a changeover, a pile's step or what's forbidden. A worker may only mark a changeover's pile empty.
8. No moisture test outside its ingredient's range is accepted.
9. Neither a changeover nor a step changes the dry feed that a group's ration asks of any ingredient, even by a gram.
10. While a pile is marked empty, no sheet or next load for today or later asks for it.
11. Issuing a sheet again, with nothing else changed, gives the same weights.
12. While the limit allows a gram's move, a step never keeps a weight from reaching its wanted weight or the multiple nearest to it.
13. Restating an appetite never takes a baseline past the new ration's own weight.

## Other rules
Reports
- A report that's sent again unchanged gets the same reply, with the same flags. One that's refused leaves its number free.
- If its scale drifts, the robot has to report the difference as a load or a discard, since it can't unload even a gram more than is aboard.
- A report's `day` is the day that the feed is for, and feed is dried by its pile's latest test on or before its load's `day`. A report that's dated long ago is accepted, and counts for that day for good.
- A drop of forbidden feed, or a load from a pile that's marked empty or has too little, has already happened, so it's recorded. The reply and the intake flag such a drop, and a pile's remaining feed may go negative.
- A drop that's dated before today is flagged if its ingredient was forbidden to the group at any time on that day, so the days on which a ban was set and lifted both count. Other drops go by the bans as they stand.
- Reports, rations, head counts and sheets may be dated up to tomorrow. Tests, stock counts and leftovers may be dated up to today.
- Leftovers can't be more than was really dropped to the group that day. They're taken to be the same mix as was dropped. Until they're entered, what was eaten is null.

Appetite
- It comes from the group's latest day with feed and leftovers, among the seven before the sheet's. With no such day it's 100, and it's at least 100 if nothing was left.
- If the group wasn't on that day's sheet, the meal is measured against the dated ration. The head count is that day's as it now stands.
- Appetite leaves out the ration's piles that are forbidden when the sheet is worked out, though the intake's percentage doesn't. Those are its piles as written and as that day's sheet split them, and their successors on the meal's day. Meals up to and including the day on which a ban was last lifted go on leaving that ingredient's piles out.
- The last sheet's appetite and a meal's percentage are each restated from the ration that they were measured against, to the nearest hundredth. Both totals leave out the piles that are forbidden when the sheet is worked out, and if either is 0 nothing is restated. Feed whose ban has been lifted counts in both.

Baselines
- However many days have passed since the group's last sheet, a weight moves by one limit.
- A split moves each pile's own weight, so if the limit is keeping a pile short, all that it takes over is short too.
- A pile that's new to a group starts from its ingredient's dry feed on the last sheet, even if that was forbidden. That's multiplied by the pile's ration dry feed over the ingredient's old one, and by any restating that's allowed, and made wet at the pile's present moisture, rounding up once to the gram. All of the ingredient's piles go by the sheet's moistures, or all by the tests for its day. So it inherits a wrong test that nobody has corrected.
- Restating scales a baseline by the restated appetite over the old one, unless the last sheet's daily limit was 0. The ration's own weight, at which that stops, has the new ration's leftover target, and the pile's moisture on the last sheet, or its present one if it wasn't on it.

Sheets
- A new ration or head count revises today's and tomorrow's sheets by itself. A new test or leftover counts when the weights are next worked out, as when the sheet is issued again.
- A group's weights for a day stand once it has had a drop for that day, or for a later day whose sheet it's on. If today's sheet is first issued once a group is being fed tomorrow's, the group isn't on it. A ban still applies at once, and nothing is added in the banned feed's place.
- A count that changes a group's cows for today or tomorrow has its weights worked out again from that day on, with the ration, tests and leftovers as they now are. What's been dropped still counts toward what's due. A count that changes nothing leaves begun weights standing.
- A group with no cows or no ration isn't on the sheet.
- An old sheet is shown with today's bans. The intake shows what was really dropped, and whether it was forbidden then.

Steps
- Only a sheet's `kg` is rounded to a step, which is that of its own pile, even in a changeover. `wanted_kg`, `baseline_kg` and the next load are to the gram.
- The daily limit holds rounding back even on a group's first sheet.
- The total, what's due and the pile's daily use go by the rounded weight.

Changeovers
- On its kth day, k ÷ `days` of each ration line for the pile comes from `to`, rounded down to the gram per cow, and the old pile gives the rest. Afterward `to` gives it all. A part that reaches a pile with its own changeover is split again, by itself, and parts for one pile are then added up.
- Setting, replacing or ending a changeover holds from today, even if its first day is past. Earlier days keep the split that they ended with.
- That revises a group's sheets as a new ration does, but only from the first of today and tomorrow on which any of its ration reaches that pile.
- Sending the same changeover again changes nothing, even if `to` has since been given one.
- An empty mark counts even before the first day, and doesn't change the pile's stock. Replacing the changeover keeps the mark.
- The mark has a group's weights worked out again from the first of today and tomorrow whose sheet has that pile, with the ration, tests and leftovers as they now are. Marking it again changes nothing.
- The totals by which a mark rescales the day's drops leave out what's forbidden. Those drops go on counting at that weight after a new head count, and another pile's mark scales it again.

The next load
- Feed aboard from a pile that isn't in the recipe counts, kilogram for kilogram, toward the first of its successors that is, even before the changeover's first day. It keeps its own pile and moisture in the intake and the trace. With no such successor it has no place, even if the recipe has its ingredient.
- An ingredient's share, for its ceiling, is by wet weight and over all its piles. If no group gets it, the ceiling is 0. The mix is the drop's weight, or all that's aboard if that's more. A ceiling measures what's aboard, and not what's added.
- Carried feed has no tolerance but the daily limit. So under a limit of 0, a load that's a few kilograms off is all discarded.

Piles
- A moisture range includes both its ends, which are each 0 to 99%. It holds for any test that's entered or corrected after it's set, whatever the test's day. Earlier tests stand.
- Remaining days are the dry feed left since the last stock count, divided by the dry feed that the latest sheet takes, rounded down. Where the limit is holding a weight below what's wanted, as after rain, the wanted dry feed counts, even under a limit of 0. A weight that's just the wanted one rounded to its step isn't being held. The days don't foresee how later sheets will round. They're null if the daily dry feed comes to 0.
- A pile's daily dry feed also counts that of each pile that changes over to it, directly or through others, even before the first day.
- A sheet's `running_low` goes by its piles' remaining days as they now are, and doesn't name a pile whose days are null.

Sizes
- There's one barn and one wagon.
- A barn has up to 100 groups of 10,000 cows, and a ration up to 40 piles at 100 kg a cow, before it's split. A report is up to 100,000 kg, a pile 100,000,000 kg, and moisture 99%. The wagon holds up to 1,000 lots, each from one pile on one day.
