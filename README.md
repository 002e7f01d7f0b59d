# Our Day in Port

This web page is an excursion desk for a cruise party at St. Odile, an imaginary Caribbean island. Celeste, the agent, interviews the party and decides whether they can all go together or should split up and meet for lunch. They get a schedule in both ship and island time, with its costs, a timeline and a map, and they can copy or print it. There is no server, so their answers stay in the browser.

The page is written in Stet, whose pages are experimental, and it has been tried only in Chromium. These commands need Node 22.15 or later, and a few of the tests need Chromium too.

    stet run --watch    # serves the page, and prints its address
    stet test           # runs the tests, which takes about ten minutes
    stet prove          # proves the claims

## One interview

Open the page, and press "Start over" if it remembers an earlier party. Then answer as follows, and press "Continue" after each of steps 2 to 7.

1. Press "Try a sample family", and then "That's all of us". The family is Rose (76), Walter (78), Dana (44), Marcus (46), Theo (14) and Ivy (5).
2. Celeste asks who may look after the children. Tick Dana and Marcus for Theo, and tick Rose and Dana for Ivy.
3. She asks for the ship's hours. You can go ashore from 8:00 am, all aboard is 5:00 pm, and island time is "1 hour ahead of ship time". Leave "Be at the pier" at "60 minutes early".
4. She asks for wishes. Pick Animals for Rose and Ivy, History for Walter, Beach for Dana, and Snorkeling for Marcus and Theo. Leave the budget blank.
5. She asks who would be willing to separate. Press "All of us", and then pick "Would rather not" for Walter.
6. She asks how well Marcus and Theo can swim. Pick "Strong swimmer" for both.
7. She asks how far Walter and Dana can walk. Pick "Little or no walking" for Walter, and "Steep trails" for Dana.

Celeste says "Split up, and meet for lunch." This day grants 6 of 6 wishes for $656.

| Ship time | Island time | What | Who | Cost, with the van |
|-|-|-|-|-|
| 8:25 am | 9:25 am | Meet at the pier | Everyone | |
| 8:45 am | 9:45 am | Outer reef snorkel | Marcus and Theo | $178 |
| 9:00 am | 10:00 am | Dolphin sail | Rose and Ivy | $124 |
| 9:15 am | 10:15 am | Sugar cane railway | Walter and Dana | $120 |
| 11:30 am | 12:30 pm | Lunch at Mama Lune's on the wharf | Everyone | $99 |
| 1:00 pm | 2:00 pm | Sugar Bay beach | Everyone | $135 |
| 2:55 pm | 3:55 pm | Back at the pier | Everyone | |

The "Stay together" tab shows the best day together, which grants 3 of 6 for $634. Celeste also offers to grant all six wishes for $487. She plans again whenever you take an offer, change an answer in her notes, or skip a tour on the board.

## The rules

### What must always hold

1. Everyone who goes ashore is in exactly one group at a time.
2. Every child, meaning anyone under 18, is with an adult who was approved for that child, whether ashore or aboard.
3. Nobody is on a tour whose age, swimming or walking limit they fail. An unanswered question doesn't meet a limit.
4. Every group is back at the pier with the chosen margin, by the ship's clock.
5. Those who haven't agreed to separate stay in one group, and each of them has another adult with them while the party is apart.
6. No day that's shown costs more than the budget.

### The party

- A party has up to 10 people, and at least one is an adult. Ages run from 0 to 120. Names have up to 20 letters, and must differ by more than case, extra spaces or invisible characters.
- Someone becomes a **new person** when their name changes, even to mend a typo, when their age crosses 18 in either direction, or when they're removed and added again. A new person has no answers, no approvals either way, no tick for staying aboard and no unsent picks, even under a name that someone else had.
- Everyone else keeps their answers through a change to the party or to their own age. The exceptions are that an adult who has gone is no longer approved, and a child who is now under 3 has no wish.

### Who may look after the children

- Celeste asks this when a child has no approved adult in the same place, aboard or ashore. She shows no day and asks nothing else until each child has one.
- She also asks when a new adult joins a party that has a child, and keeps asking until the form is sent, changed or not. That question waits while every child is aboard. It's still asked if the new adult is removed, but not if the last child is.
- The form lists every child and adult, with the standing approvals ticked, and it marks the adults who are aboard.
- An adult who is happy to split off may be a child's only adult.

### The hours and the questions

- The ship leaves on the day that it arrives. Island time is up to 3 whole hours from the ship's, and neither it nor the ship's times have a default. The margin is from 15 minutes to 2 hours.
- Each person of 3 or over has one wish. A wish is on offer when a tour of that kind takes their age, fits the hours and isn't skipped. A wish that was already made can be kept.
- Celeste asks about swimming or walking only when a tour that she wants to book depends on it, and she asks only those who would be on it.
- She asks who would separate only if a split could grant more wishes than the best day together. She never asks about a skill or about separating for a day that's beyond the budget.
- Any tour can be skipped except Old Town, so there's somewhere to go for those who can't join a tour.

### The day and its lunch

- A day has up to one tour before lunch and one after, and up to three groups at a time. A day with no lunch has one tour for each group, even where two in a row would fit.
- Everyone has lunch together for an hour, at one of three restaurants. It starts on the hour or half hour from 11:30 to 1:30, island time. Groups can change at lunch, and someone may take the same tour twice to keep another company.
- When the party is split, every group has a tour. Only the whole party goes without one, so the schedule needn't name anyone for that part of the day.
- A split day has lunch if any lunch at all fits the hours, even at the cost of a wish, so a party that can't afford that lunch doesn't split. If no lunch fits, the split ends at the pier, and Celeste says that the hours leave no room for lunch.
- A day together drops lunch if it doesn't fit, would cost a wish or can't be paid for. Celeste blames the budget when more money could buy a day together with lunch and as many wishes, if the unasked questions went well.
- The day is lunch alone only if no day with both lunch and a tour fits the hours and the budget, whatever the size of the party.
- Celeste picks the day that grants the most wishes that the money allows, and all wishes count the same. She recommends a split only if it grants more than the best day together.
- Among days that grant as many wishes, she leans to fewer groups, nobody sent off alone in a split, gentler tours for those who didn't ask for them, and less waiting. She doesn't weigh the price, so a larger budget can change the day. A lower budget that still pays for the day leaves it as it is.
- With no budget, someone who is the only one ashore gets the tours, the lunch and the times that two people of the same age and answers would. They pay for one, and for the van.
- Travel times come from distances on the map, and each tour has 10 minutes to check in.

### Prices and the budget

- A day costs its tours, its lunch and its vans. Lunch is $12 a head at the Conch Shack, $18 at Mama Lune's and $24 at the Breadfruit Terrace. Each group takes one van, at $1 for each minute of each ride.
- For tours and lunch, a child under 3 is free, and one of 3 to 11 pays half, rounded up to a dollar for each child and item.
- The budget is optional, and covers the whole party. It's whole dollars from 0 to 9,999, or blank for no limit, and may be typed as "$1,200". Money bends no other rule.
- The budget is given with the wishes, and a refused one holds back the wishes that were sent with it. Its "Change" in the notes opens its field alone, since there may be no wishes to offer.

### The offers

- **Spend less.** If the recommended day grants a wish, and as many could be granted for less, Celeste offers the least amount that would do. That's a promise, so she takes anyone she hasn't asked to be unable and unwilling.
- **Spend more.** If a larger budget might grant more wishes, she offers the least that might, hoping for the best from unasked questions.
- If a day fits the hours but none fits the budget, she offers the least that any day costs.
- The offers are about the recommended day, even while the other is showing, and taking one goes back to "Split up". They aren't printed or copied.
- A double click takes one offer. A press is ignored if it's the rest of a double click, or comes within half a second of taking an offer.

### Why a wish is missed

Celeste gives the first of these reasons that applies, hoping for the best from unasked questions.

1. The person's own limits, the hours or the skipped tours leave no tour for the wish.
2. The wish is a child's, and no approved adult ashore could take any of the tours that are left. This holds with or without a budget.
3. The budget is too small. She says so just when she's offering to spend more, and more money might buy a day that grants this wish, and more wishes in all than the day that's showing. On "Stay together", only days together count. Given that money, she may still choose another day that grants as many wishes or more.
4. The wish doesn't fit in this day together, or with everyone else's day.

### Staying aboard

- Once the hours are known, the notes of a party of two or more have a line called "Staying aboard", whose "Change" gives a tick box for each person. Celeste never asks about it.
- Those who go ashore get the questions, the day and the offers that they'd get as a whole party, on the same budget. So wherever this file speaks of the party's day, it means theirs. Staying aboard doesn't count as separating.
- Someone who's aboard is on no tour and pays nothing, and their wish isn't counted. The forms for wishes, swimming, walking and separating leave them out. They keep their answers and approvals, so ticking and unticking them, with nothing changed in between, gives back the same day.
- The schedule, the copied message and the printout name those aboard, in one line above the first meeting.
- Ticks are refused if they leave nobody ashore, or leave a child with no adult on the ship or ashore. That goes for a teenager too.
- A change to the party that would leave such ticks clears them all. Celeste then names anyone still in the party who has lost a tick, and says why, at the top of the desk. A new person never had a tick, and isn't named. The notice stays until the notes next change. It shows only in the tab that made the change, is lost in a reload, and isn't printed.

### What the page remembers

- The notes, including the budget and the ticks, last through reloads and other answers, and are the same in every tab. "Start over" clears them.
- The choice between "Split up" and "Stay together" also outlasts a reload or closing the page, and is the same in every tab. "Start over" goes back to "Split up", and notes that were saved without a choice open on it.
- A half-answered question waits while the notes are being changed, and while Celeste asks about a new adult. It's dropped if the change brings up any other question first. If that change corrected an age, a question about wishes, swimming, walking or separating waits even then.
- A half-made change to the notes is dropped if another is begun, unless that one corrects an age. Then it comes back as it was left when the party's form is sent. So correcting an age keeps every pick that's still a choice.
- A save in another tab, even of an age, drops a half-made change to the notes here, and any question that it puts behind another. After such a save, someone with the same name on the same side of 18 is taken for the same person, so a namesake who replaces them there does inherit their unsent picks here.
- A reload loses every form that hasn't been sent.

## What is proved, and what is only tested

The planner only proposes a day. A small checker, [rules.stet](site/src/model/rules.stet), then checks it on every call, and a day that failed would be an error and never be shown. It's proved that any day that passes keeps the six rules that must always hold, and is billed correctly. It's also proved that the notes record answers faithfully, and that each offer, and each question about a skill or separating, rests on a checked day. That she finds the *best* day is only tested, against a search of every possible day. The forms, the saving and all that the page draws are only tested too.

### The limits of the proofs

- They don't rule out that error. Three more things are checked on every call in the same way: a day together has one group, an offer to spend less loses no wish, and each day behind an offer to spend more, or behind blaming the budget, is dearer and gains a wish.
- They don't say that a day is the best one, or that one is found whenever one fits.
- They begin after a form is sent, and end before anything is drawn.
- They take the tours' departures, lengths, limits and prices, and the travel times, as given.

### Proved

A *hoped-for day* is one that would pass the check if the open questions about swimming, walking and separating were answered well. It overrules no answer that has been given.

- **A checked day** ([promises.stet](site/src/model/promises.stet)) keeps the six rules, and the rules above on the number of groups, their tours, the time and place of lunch, a split's lunch, and the prices. Its groups list only people who go ashore, once each. Its bookings are real departures that weren't skipped, and nothing starts before the party can go ashore or runs into lunch. No child is at the rum distillery, and nobody is sent snorkeling, tubing, walking or climbing without having said that they can.
- **An accepted list of names** ([guest_list.stet](site/src/model/guest_list.stet)) has each name once, with the age typed beside it. It has an adult, and at most 10 people.
- **The notes** ([notes.stet](site/src/model/notes.stet)) put an answer with its own person and topic, and change nothing else. They keep the rules above on which answers and ticks outlast a change to the party, which ticks are refused, and whom to name as sent ashore. Ticking and unticking restores the very same notes.
- **The questions** ([interview.stet](site/src/model/interview.stet)) about the children's adults and about wishes come just when the rules say, and the wishes on offer are the right ones. A question about a skill goes to just those who haven't answered and would be on a tour that needs it, in a hoped-for day within the budget. If that day is a split, separating was asked first. Separating is asked only if someone hasn't answered, and a hoped-for day within the budget grants more than a checked day together.
- **The recommended day** is for exactly those ashore, with the hours, skips and budget in the notes. A wish counts just when its person is on a tour of that kind. A split grants more than the day together beside it, and everyone ashore has answered about separating.
- **Each offer** has a day behind it that costs just that amount. To spend more, it's a hoped-for day over the budget that grants more wishes. For the other two offers, it passes the check on the answers already given. To spend less, it's also cheaper, and grants at least as many wishes, and at least one.
- **The reasons** ([reasons.stet](site/src/model/reasons.stet)) numbered 1 and 2 are given just when they apply. The budget is blamed only beside an offer to spend more, and with a hoped-for day that bears out reason 3.
- **The itinerary** ([itinerary.stet](site/src/model/itinerary.stet)), from which the schedule and the copied message are written, has the day's groups and tours, with their times right on both clocks. It names just the approved adults in each child's group, and its prices add up to the bill.

### Only tested

Most of these are tried on generated parties, and the rest by examples.

- **The best day** is compared with [an exhaustive search](site/src/model/exhaustive.tests), for parties of one to ten, with and without a budget. No day may have more wishes, or as many with fewer groups, with lunch or with a tour, and "nothing fits" must be true. Other tests cover the leanings among equally good days, the travel times, the day of someone alone, and a day's staying as it is on a lower budget.
- **The interview** has to end, propose only days that pass the check, and lose no wishes by asking so little, for parties of up to six. Those ashore have to hear what they would if the others were removed, for up to eight.
- **Each offer** has to be made when it should be, for the least amount, for parties of up to six. The offer to spend less has to keep its promise however later questions are answered, and a double click has to take one offer.
- **The reasons** are compared with the same search for parties of up to seven, which shows that the budget is blamed whenever it should be. Which of limits, hours or skips she names, and what she says about a missing lunch, are only tested too.
- **The forms** have to accept good input, refuse a repeated name or a bad budget, offer the right choices, pass on what was entered, and keep or drop their unsent picks by the rules.
- **The page's** schedule, message and figures are read back and compared with the checked day, for parties of up to ten. After each event, the day that's shown has to be for the current notes, and an empty desk may keep nothing that the last party chose. Saving, reloads, other tabs, the notice about who is sent ashore, the printout, the map, the timeline and all wording are only tested.

## The code

The code is in site/src. [desk.stet](site/src/desk.stet) has the page's state, [app.stet](site/src/app.stet) and views/ draw it, and model/ has everything else as plain functions. An answer passes through model/ in this order.

| Files | What they do |
|-|-|
| notes | It records what the party has said, which is saved. `Notes.party` is everyone, and `Trip.ashore` is those whom a day is planned for. |
| interview | It works out the next question or the advice from the notes alone. |
| planner, catalog | The planner finds the best day at any price. The catalog prices every day, for a budget and for the offers. |
| comfort_search, price_search | They find the *lineups*, which say who goes on which tours between two meetings. The first serves the planner and the second the catalog. Both are there for speed. |
| lineups, candidates | They score a lineup's discomfort for both searches, and rank whole days for both the planner and the catalog. |
| rules, hopes | They check a proposed `Plan`, which is the only way to make a `Day`. |
| itinerary, reasons, recap | They put the day, the missed wishes and the notes into words. |
| unsent | It says which form is showing, which ones wait, and when one is dropped. |

The island's facts are in tours.stet, island.stet and prices.stet. For ten people, an answer takes under a second in Chromium, and up to about a second and a half when the days have to be priced twice.

Tests sit beside the code in .tests files. The page tests share their steps in [visitor.tests](site/src/visitor.tests), and the model's tests share [samples.tests](site/src/model/samples.tests). The spec functions, promises.stet, exhaustive.tests and the schedule that schedule.tests works out look like copies of the code that they check. Keep them apart from it, since one slip would otherwise change both. If you change a type that's saved, run `stet accept` and commit saved/.

The page uses Stet's look, icons, avatar, data_table, tabs, dialog and toasts. It leaves out three parts that might have fitted.

- It doesn't use combobox's MultiSelect for approved adults or for who's aboard. There are at most ten people, and checkboxes also show who is *not* chosen.
- It doesn't use data_table for the schedule, which is a sequence of cards whose order is its meaning.
- It doesn't use zoomable. The map has no finer detail, and on a phone the timeline scrolls sideways at a size that can be read.
