# Reviews

## 2027-01-08, of 9900e58 (staying aboard)

**Tried** in Chromium, on the built page: the ticket's cases 1 to 3, reloads, two tabs, double clicks, changes to the party under a half-answered question, odd names, the shortest and longest hours, full storage, notes cut short, the printout and a phone. Of 120 generated parties of ten with a budget, the slowest answer took 1.1 seconds. I also played 24,000 generated interviews of one to seven people, with budgets, skips and unanswered questions, against the project's exhaustive search. Every day and offer matched it, every offer to spend less was kept, and nothing panicked.

I found two bugs, both in the forms and buttons, and none in the planner or the ticks.

### Bug 1. Correcting an age wipes that person's unsent answers, and can restore an approval that was taken back

**Input.**
1. Dana (44, Snorkeling), Rose (76, Beach) and Ivy (5, Beach, with Dana or Rose), 8:00 am to 5:00 pm, the island 1 hour ahead. All are happy to split off, and Dana is a strong swimmer.
2. Add Gus (50). At "Who may look after Ivy?", untick Rose and tick Gus, and don't send it yet.
3. In the notes, change Rose's age to 77. The question comes back. Press Continue.
4. Gus wishes for Snorkeling, is happy to split off and is a strong swimmer.

**Right answer.** Rose is still unticked in step 3, and is never Ivy's only adult. README.md says that a half-answered question waits while the notes are changed, and that a pick goes when its person is replaced. By the owner's decision 3, going from 76 to 77 replaces nobody.

**What it did.** Rose was ticked again, with no word about it, while Gus's tick stayed. The schedule then had Rose as Ivy's only adult in the morning: "Ivy is with Rose". Changing the child's age instead undoes all of that child's clicks. Wishes go in the same way: pick "Bob: History", change Bob from 42 to 43, and his row is blank.

### Bug 2. A double click on "Spend more" takes a second offer too

**Input.** The sample family's split day, as in TICKET.md, with a budget of $350. Double-click "Make the budget $382".

**Right answer.** A budget of $382, and 5 of 6 at $382. That's the amount on the button that was pressed.

**What it did.** The budget became $487, and the day 6 of 6 at $487, which is $105 more than was agreed to. It happened every time, at widths of 390, 1280 and 1920, with 30 to 300 ms between the clicks. A double click on "Spend less" takes just that offer.

### For the owner to decide

README.md allows each of these, and I saw each happen.

1. **Should removing an adult send a child ashore unannounced?** In the sample family, tick Rose and Ivy as aboard, and then remove Rose. Ivy's tick is cleared, nothing is asked or said, and the new day books her on the Dolphin sail and bills for her. The ticket clears the ticks only when nobody would be left to go ashore.
2. **May a teenager stay aboard alone?** Ticking Theo (14) is refused, though the ticket refuses only ticking everyone. This is README.md's open question. The way round it is to remove him and lose his answers, which is what the ticket set out to end.
3. **Should the budget be blamed for a wish that no budget would grant?** Give the sample family $486, and open "Stay together". Marcus and Theo read "no snorkeling. I couldn't fit it into your budget." But Ivy is too young to snorkel, so no day together has it at any price, and the split day gives it to both within that same $486. The money ticket asked for this wording, but it could lead a family to raise its budget for nothing.
4. **May the question about a new adult wait while every child is aboard?** With Ann ashore, and Bob and Ivy (5) aboard, add Cy (50). Celeste plans a day without asking whether Cy may look after Ivy, though the owner's decision 4 says that she asks next. She does ask once Ivy is unticked, and Cy isn't approved meanwhile.

## 2027-01-08, of c629db4 (a second look at the same code)

**I found no new bug.** The two above are still open, since the code hasn't changed.

**Tried** in Chromium, on the built page, where the review above didn't look:

- **A search of my own,** which shares no code with the project, on 3,551 generated parties with every question answered. A thousand had eight to ten people ashore. I checked each copied message, on both tabs, for limits, escorts, company, lunch, both clocks, the margin and the bill. The wishes granted, both offers, "nothing fits" and "Your budget leaves no room for lunch" all matched too.
- **1,920 random clicks and keys.** Each form saved the choices that it showed. Each day, with its map, timeline, board and notes, matched a freshly opened tab's.
- **A hunt for the slowest party of ten,** by some 1,500 small changes. The worst answer took 1.6 seconds, on a busy machine.
- Double clicks on Continue, Remove, Change, Skip and Start over, at six window sizes. Times typed key by key, odd ages and budgets, and rows that move under a half-answered form. Coming back by the Back button, or to a frozen tab, after another tab had saved. Printing in dark mode, and long names at widths from 320.

### For the owner to decide

README.md allows the first two, and doesn't mention the third. I saw each happen.

1. **Should a party be split when two tours in a row would keep it together?** Ann (40, Beach) and Bob (42, Animals) are in port from 1:30 pm to 10:00 pm, with island time the ship's and a margin of 60 minutes. Celeste says "I tried keeping you all together, and the best such day grants 1 of your 2 wishes", and sends each off alone. If they'd rather not separate, Bob's wish "doesn't fit in this day together", and they're back with 6 h 5 min to spare. But the board has the beach from 2:00 to 3:45, and the Dolphin sail at 4:30, 20 minutes away. Together they'd have 2 of 2, and be at the pier by 6:40. README.md allows just one tour on each side of lunch, which means one in all when no lunch fits. Celeste never says so.
2. **Should Celeste say when a child's wish is lost for want of an escort?** Dana (44, Beach) doesn't swim. Bob (42, Beach) and Ivy (8, Snorkeling, with Dana alone) are strong swimmers. From 8:00 am to 5:00 pm, with island time the ship's, they have 2 of 3. Ivy reads "It doesn't fit in this day together", and Celeste says that splitting up wouldn't grant more. Approve Bob for Ivy and split up, and they have 3 of 3, but nothing on the page points to that. If Bob wishes for History instead, with a budget of $70, Ivy reads "I couldn't fit it into your budget", though no budget would grant it. That's question 3 above again, but on the recommended day.
3. **Should the choice of "Stay together" outlast a reload?** Open that tab on the sample family's split day, and reload. The page is back on "Split up". A family that chose the day together, and opens the page again ashore, is shown the other day's tours and times.
