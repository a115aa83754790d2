# Reviews

## 2027-01-09, at 9698d33, after steps were added

I tried odd bodies, paths and queries, strangers, roles and ended tokens, and changes to a ration, count, ban, step or changeover after feeding. Six callers raced reports, sheets, steps, changeovers and counts for 45 s, with no 5xx, and the wagon added up. A `kill -9` and a restart lost nothing, and a repeated report counted once. With 100 groups and 40 stepped piles a sheet took about 1 s, or up to 13 s while four callers wrote. Runs of up to 39 days went through the server in uncommitted tests, on the simulated clock.

Unless a case says otherwise, the daily limit is 5, the appetite limit 15 and the leftover target 0. Corn is at 60% moisture, soy and urea have none, and each day's sheet is issued on that day. Rations are in dry kg per cow.

### Bugs

**1. With a step, gradual changes of head count, ration or split are lost, and the error keeps growing. Cows get 2.5 times their urea.** These runs have no new tests and no leftovers.

| Input | Right answer | What the program did |
|-|-|-|
| Urea has a step of 1. 50 cows have corn 12 and urea 0.1. One cow leaves each day, down to 20 | 2 kg of urea, which is what it gives if all 30 leave on one day | 5 kg on every sheet, with `wanted_kg` 2, while the corn falls from 1,500 to 600. It stays at 5 |
| The day after reaching 20, the count goes back to 50 | 5 kg, as on the first day | 12 kg. It falls to 10 and stays there |
| The same 50 cows stay, and the nutritionist lowers urea by 0.002 each day, to 0.05 | 2.5 kg, rounded to 3 | 5 kg on every sheet |
| Soy has a step of 10. 25 cows have corn 12 and soy 1.6. One joins each day, up to 50 | 80 kg of soy | 40 kg on every sheet |
| Two soy bins each have a step of 10. 30 cows have 2 from the first, which changes over to the second from tomorrow, in 30 days | 60 kg afterward, as before | 40 kg, and it stays there. With 20 cows and a limit of 10, 40 kg becomes 20 |

NOTES.md says that a new ration, head count or split "moves a weight in full". In all but the third row the right weight is itself a multiple of the step. Each single day follows the ticket's rule, so the owner has a say in the cure, but no owner would want these results. The open question in NOTES.md covers only a correction that's held back, and here nothing needed correcting. The only sign on the sheet is `wanted_kg`.

**2. Without any step, a changeover can raise a small weight by 41% under a daily limit of 0.** Two mineral bins are both at 5% moisture. 2 cows have 0.03 from the first, with a daily limit of 0, and get 0.064 kg. It changes over to the second from tomorrow, in 30 days. Afterward they should get 0.064 kg, give or take a gram or two, since nothing else has changed and rule 12 says that a changeover is no way round the limit. They get 0.090 kg, with `wanted_kg` 0.064, and it stays there. This matters only where a group gets some tens of grams a day, as with a premix for a few cows.

### For the owner to decide
Each of these follows README.md or NOTES.md, and could hurt. The 100 cows have corn 12 and soy 3, unless the case says otherwise.

- **A coarse step stops a correction for good.** 3 cows get 90 kg of corn with a step of 10. It tests at 70%, so 120 is wanted, and they stay at 90. A step of exactly twice the limit's allowance also stops a cut: 100 kg stayed at 100 with 85 wanted.
- **A ration that's cut after the day's feeding is mostly undone.** 100 cows eat all of corn 12, and the ration becomes 10, dated today. Their appetite goes to 115, and they get 2,875 kg, not 2,500, for as long as they clear the trough (seen for 13 days). Dated tomorrow, the same cut gives 2,500. A count lowered from 100 to 80 after feeding also gives an appetite of 115.
- **One cow fewer can mean more feed.** The group has had all its 3,300 kg. A one-day changeover to corn at 70% is set from today, and nothing is due. The count then becomes 99, and 957 kg is due.
- **Lifting a ban after feeding orders the wrong feed.** The group has had its 3,000 kg of corn without soy. Once soy is allowed, the next load is 273 kg of corn and 27 of soy.
- **A wrong first test outlasts its correction.** With no moisture range, 95% for 59% gives 24,000 kg of corn. After feeding, the test is corrected, and the next sheet has 22,800 with 2,927 wanted. At 5% a day that takes about six weeks to undo.
- **Calves get the milkers' urea unless it's forbidden.** The milkers have corn 12 and urea 0.15, and 50 kg of their mix is left. It's carried as the whole load for 10 calves whose ration is corn 2.
- **Deleting a changeover puts an empty pile back.** Today's sheet then asks for 3,000 kg from it, and `running_low` doesn't name it, since the mark left its stock alone.
- **A misspelled `max_kg` is ignored.** `?maxkg=5` orders all 3,300 kg in one load, though an unknown field in a body is refused. (No page mentions this one.)

## 2027-01-09, at d1d9673, where the review above didn't look

The code is the same, so its bugs still stand. I tried a new ration while weights are still following an appetite, late reports, a ban partway through feeding, years of history, and a change of `BARN_ZONE`. The defaults and units are as above. Runs of several days were uncommitted tests on the simulated clock. History was written by SQL into a scratch database, and then vacuumed and analyzed.

These showed nothing wrong:
- Two copies of the server shared a database for 40 s, with four callers, while its connections were cut every 2 s. Of 13,500 calls, 64 got 503 and none got 500, and each of 4,382 repeated reports counted once.
- An upgrade from the build at ecbc4a7, partway through feeding, kept the wagon, the intake and both sheets.
- Names such as `null`, `007` and `--`, paging through some 250 piles, ingredients and tests, and days in 2000 and 2999.
- With five years of history for 30 groups and 12 piles, and 1.4 million reports, a report took 0.01 s and a whole trace under 0.5 s.
- The database refused 13 direct writes against README.md's rules. It let two through that no route makes: an `update` that turns changeovers into a circle, and a new pile at any weight, if that's added without writing the group's entry again. I rolled both back.

### Bugs

**1. Cutting the corn for cows that are off their feed raises their urea, past both the ration and the wanted weight.** 100 cows have corn 12 and urea 0.15, which is 3,000 kg and 15 kg. On days 1 and 2 they're given the whole sheet and eat only part, and their leftovers are entered. The nutritionist then lowers the corn from day 3, and leaves the urea alone.

| Daily and appetite limits | Mix eaten each day | New corn | Urea on day 2 | Urea wanted on day 3 | Urea on day 3's sheet |
|-|-|-|-|-|-|
| 5 and 15 | 2,415 kg | 10 | 14.250 | 14.382 | **15.927**, up 12% |
| 2 and 15 | 2,415 kg | 10 | 14.700 | 14.382 | **16.950**, up 15% |
| 2 and 30 | 2,115 kg | 8.4 | 14.700 | 14.954 | **20.474**, up 39% |

The right answer is about the wanted weight, and no more than the ration's 15 kg. Nobody asked for more urea, the cows are leaving feed, and SPEC.md says that an adjustment never exceeds the limit. The corn's cut is mostly lost too: the last row has 2,866 kg, with 2,093 wanted. If the cows then clear the trough, the excess stays. On day 16 the three rows still had 15.927, 16.949 and 19.500 kg. This follows NOTES.md's line on scaling the last sheet's weights by a restated appetite, so the owner has a say in the cure. But a tighter daily limit, short of 0, gives a bigger jump, which no owner would want.

**2. A drop that's reported late is judged by today's bans, so forbidden feed can go unflagged.** On March 1, urea is forbidden to one group and allowed to another. On March 2 the first ban is lifted, and urea is forbidden to the second. On March 3 the robot catches up, and reports a drop of 15 kg of urea to each, dated March 1. NOTES.md accepts late reports, and says that the intake shows "whether it was forbidden then", so only the first should be flagged. The program did the opposite. The first has no `forbidden_ingredients` and a `was_forbidden` of false, and the second is flagged in both the reply and the intake.

**3. Issuing a sheet slows with every day of history, until the largest barn gets 503.** 100 groups each have 40 piles, and a sheet for every past day. Tomorrow's sheet is issued, and then today's is issued again. That should take about as long in any year, since it rests on the last sheet and a week's leftovers.

| History | 1 day | 2 years | 5 years | 6 years |
|-|-|-|-|-|
| `PUT /sheets/` for today | 1.6 s | 11 s | 28 s | 503 after 31 s, both times |

Setting a changeover took as long, and at six years it got 503 and wasn't saved. At five years, marking a pile empty took 28 s, and a head count that was sent during a sheet waited 25 s. A smaller barn is only slowed: 30 groups with 12 piles took 3.5 s at five years.

**4. Minor: after `BARN_ZONE` moves today back, marking a pile empty can get 500.** At 02:00 UTC, a pile is given a changeover under the default zone. A server on the same database with `America/Los_Angeles`, where it's still the day before, has that pile on its today's sheet. `PUT /piles/:pile/empty` there should mark it, or else get 409 `no_changeover`, since the pile shows none. It got 500, "it failed".

### For the owner to decide
Each of these follows NOTES.md, and could hurt.

- **A ban partway through feeding also cancels the allowed feed.** 100 cows have 3,000 kg each of corn and grass silage, and have had half of the mix. The grass is then forbidden, as for mold. Nothing more is due, though they've had only 1,500 kg of their corn.
- **One short day cuts the next week's feed.** The robot drops only 1,650 kg of 3,300, and the hungry cows leave 10 kg, which is over the target of 0. Their appetite goes to 85. With no further leftovers entered, the corn falls to 2,550 kg, and isn't back at 3,000 until day 12. After the ban above, 10 kg of leftovers brought the same cut.
- **Undoing a mistaken empty mark can leave cows short.** The group has had half of its 3,300 kg. Its corn is marked empty, with a next pile at 70%, and the changeover is then deleted. Nothing more is dropped, and the count becomes 101. The sheet is back on the old pile, but 1,183 kg is due, and not 1,683.
