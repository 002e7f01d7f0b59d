# Reviews

## 2027-01-08, of 9900e58 (staying aboard)

**Tried** in Chromium, on the built page: the ticket's cases 1 to 3, reloads, two tabs, double clicks, changes to the party under a half-answered question, odd names, the shortest and longest hours, full storage, notes cut short, the printout and a phone. Of 120 generated parties of ten with a budget, the slowest answer took 1.1 seconds. I also played 24,000 generated interviews of one to seven people, with budgets, skips and unanswered questions, against the project's exhaustive search. Every day and offer matched it, every offer to spend less was kept, and nothing panicked.

I found two bugs, both in the forms and buttons, and none in the planner or the ticks.

### Bug 1. Correcting an age wipes that person's unsent answers, and can restore an approval that was taken back

**Input.**
1. Dana (44, Snorkeling), Rose (76, Beach) and Ivy (5, Beach, with Dana or Rose), 8:00 am to 5:00 pm, the island 1 hour ahead. All are happy to split off, and Dana is a strong swimmer.
2. Add Gus (50). At "Who may look after Ivy?", untick Rose and tick Gus, and don't send it yet.
3. In the notes, change Rose's age to 77. The question comes back. Press Continue.
4. Gus wishes for Snorkeling, is happy to split off and is a strong swimmer.

**Right answer.** Rose is still unticked in step 3, and is never Ivy's only adult. README.md says that a half-answered question waits while the notes are changed, and that a pick goes when its person is replaced. By the owner's decision 3, going from 76 to 77 replaces nobody.

**What it did.** Rose was ticked again, with no word about it, while Gus's tick stayed. The schedule then had Rose as Ivy's only adult in the morning: "Ivy is with Rose". Changing the child's age instead undoes all of that child's clicks. Wishes go in the same way: pick "Bob: History", change Bob from 42 to 43, and his row is blank.

### Bug 2. A double click on "Spend more" takes a second offer too

**Input.** The sample family's split day, as in TICKET.md, with a budget of $350. Double-click "Make the budget $382".

**Right answer.** A budget of $382, and 5 of 6 at $382. That's the amount on the button that was pressed.

**What it did.** The budget became $487, and the day 6 of 6 at $487, which is $105 more than was agreed to. It happened every time, at widths of 390, 1280 and 1920, with 30 to 300 ms between the clicks. A double click on "Spend less" takes just that offer.

### For the owner to decide

README.md allows each of these, and I saw each happen.

1. **Should removing an adult send a child ashore unannounced?** In the sample family, tick Rose and Ivy as aboard, and then remove Rose. Ivy's tick is cleared, nothing is asked or said, and the new day books her on the Dolphin sail and bills for her. The ticket clears the ticks only when nobody would be left to go ashore.
2. **May a teenager stay aboard alone?** Ticking Theo (14) is refused, though the ticket refuses only ticking everyone. This is README.md's open question. The way round it is to remove him and lose his answers, which is what the ticket set out to end.
3. **Should the budget be blamed for a wish that no budget would grant?** Give the sample family $486, and open "Stay together". Marcus and Theo read "no snorkeling. I couldn't fit it into your budget." But Ivy is too young to snorkel, so no day together has it at any price, and the split day gives it to both within that same $486. The money ticket asked for this wording, but it could lead a family to raise its budget for nothing.
4. **May the question about a new adult wait while every child is aboard?** With Ann ashore, and Bob and Ivy (5) aboard, add Cy (50). Celeste plans a day without asking whether Cy may look after Ivy, though the owner's decision 4 says that she asks next. She does ask once Ivy is unticked, and Cy isn't approved meanwhile.
