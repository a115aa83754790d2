# Notes

## Open questions
- **What does the nutritionist's limit measure?** We take the strict reading: each pile's wet weight for a group, against that group's last sheet, with the corrections for moisture and for leftovers counted together. So a mistyped moisture test can't do much harm, but heavy rain can take a few days to make up.
- **What if the robot's scale shows more dropped than is aboard?** The report is refused, since the kilograms wouldn't add up. A scale that drifts needs the robot to report the difference as a load or a discard.
- **Are leftovers the same mix as was dropped?** We assume so. Cows do sort their feed, but the spec has no test of the leftovers.
- **Is there more than one barn or wagon?** We assume one of each.

## Rules that must always hold
1. Every kilogram that was loaded has been dropped, has been discarded or is still aboard.
2. Feed that stays in the wagon goes into the next load as the mix that it is.
3. From one sheet to the next, no weight is adjusted by more than the nutritionist's limit.
4. A group is never told to be fed an ingredient that's forbidden to it, even one left in the wagon.
5. A report from the robot counts once, however often it's sent.
6. What a group ate is what it was given less what it left, dried by the moisture test for the day that it was loaded, even if that test was entered late.
7. Only the nutritionist (or the manager) changes a ration, a limit or what's forbidden.
