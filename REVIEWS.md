# Reviews

## 2027-01-09, at 9698d33, after steps were added

I tried odd bodies, paths and queries, strangers, roles and ended tokens, and changes to a ration, count, ban, step or changeover after feeding. Six callers raced reports, sheets, steps, changeovers and counts for 45 s, with no 5xx, and the wagon added up. A `kill -9` and a restart lost nothing, and a repeated report counted once. With 100 groups and 40 stepped piles a sheet took about 1 s, or up to 13 s while four callers wrote. Runs of up to 39 days went through the server in uncommitted tests, on the simulated clock.

Unless a case says otherwise, the daily limit is 5, the appetite limit 15 and the leftover target 0. Corn is at 60% moisture, soy and urea have none, and each day's sheet is issued on that day. Rations are in dry kg per cow.

### Bugs

**1. With a step, gradual changes of head count, ration or split are lost, and the error keeps growing. Cows get 2.5 times their urea.** These runs have no new tests and no leftovers.

| Input | Right answer | What the program did |
|-|-|-|
| Urea has a step of 1. 50 cows have corn 12 and urea 0.1. One cow leaves each day, down to 20 | 2 kg of urea, which is what it gives if all 30 leave on one day | 5 kg on every sheet, with `wanted_kg` 2, while the corn falls from 1,500 to 600. It stays at 5 |
| The day after reaching 20, the count goes back to 50 | 5 kg, as on the first day | 12 kg. It falls to 10 and stays there |
| The same 50 cows stay, and the nutritionist lowers urea by 0.002 each day, to 0.05 | 2.5 kg, rounded to 3 | 5 kg on every sheet |
| Soy has a step of 10. 25 cows have corn 12 and soy 1.6. One joins each day, up to 50 | 80 kg of soy | 40 kg on every sheet |
| Two soy bins each have a step of 10. 30 cows have 2 from the first, which changes over to the second from tomorrow, in 30 days | 60 kg afterward, as before | 40 kg, and it stays there. With 20 cows and a limit of 10, 40 kg becomes 20 |

NOTES.md says that a new ration, head count or split "moves a weight in full". In all but the third row the right weight is itself a multiple of the step. Each single day follows the ticket's rule, so the owner has a say in the cure, but no owner would want these results. The open question in NOTES.md covers only a correction that's held back, and here nothing needed correcting. The only sign on the sheet is `wanted_kg`.

**2. Without any step, a changeover can raise a small weight by 41% under a daily limit of 0.** Two mineral bins are both at 5% moisture. 2 cows have 0.03 from the first, with a daily limit of 0, and get 0.064 kg. It changes over to the second from tomorrow, in 30 days. Afterward they should get 0.064 kg, give or take a gram or two, since nothing else has changed and rule 12 says that a changeover is no way round the limit. They get 0.090 kg, with `wanted_kg` 0.064, and it stays there. This matters only where a group gets some tens of grams a day, as with a premix for a few cows.

### For the owner to decide
Each of these follows README.md or NOTES.md, and could hurt. The 100 cows have corn 12 and soy 3, unless the case says otherwise.

- **A coarse step stops a correction for good.** 3 cows get 90 kg of corn with a step of 10. It tests at 70%, so 120 is wanted, and they stay at 90. A step of exactly twice the limit's allowance also stops a cut: 100 kg stayed at 100 with 85 wanted.
- **A ration that's cut after the day's feeding is mostly undone.** 100 cows eat all of corn 12, and the ration becomes 10, dated today. Their appetite goes to 115, and they get 2,875 kg, not 2,500, for as long as they clear the trough (seen for 13 days). Dated tomorrow, the same cut gives 2,500. A count lowered from 100 to 80 after feeding also gives an appetite of 115.
- **One cow fewer can mean more feed.** The group has had all its 3,300 kg. A one-day changeover to corn at 70% is set from today, and nothing is due. The count then becomes 99, and 957 kg is due.
- **Lifting a ban after feeding orders the wrong feed.** The group has had its 3,000 kg of corn without soy. Once soy is allowed, the next load is 273 kg of corn and 27 of soy.
- **A wrong first test outlasts its correction.** With no moisture range, 95% for 59% gives 24,000 kg of corn. After feeding, the test is corrected, and the next sheet has 22,800 with 2,927 wanted. At 5% a day that takes about six weeks to undo.
- **Calves get the milkers' urea unless it's forbidden.** The milkers have corn 12 and urea 0.15, and 50 kg of their mix is left. It's carried as the whole load for 10 calves whose ration is corn 2.
- **Deleting a changeover puts an empty pile back.** Today's sheet then asks for 3,000 kg from it, and `running_low` doesn't name it, since the mark left its stock alone.
- **A misspelled `max_kg` is ignored.** `?maxkg=5` orders all 3,300 kg in one load, though an unknown field in a body is refused. (No page mentions this one.)
