# Our Day in Port

An excursion desk for a cruise party at St. Odile, an imaginary Caribbean island. Celeste, the agent, interviews you, and decides whether you can all go together or should split up and meet for lunch.

Tell her who's coming (or press "Try a sample family"), who may look after each child, and the ship's hours. She asks for one wish each and an optional budget, and about swimming or walking only when a tour that she wants to book depends on it. She asks who would separate only if that could grant more wishes than the best day together. You get a schedule in both ship and island time, with its costs, a timeline and a map, and can copy or print the schedule. Change any answer in her notes, tick someone there as staying aboard, or skip a tour on the board, and she plans again. Your answers stay in the browser.

    stet run --watch    # serves it, and prints its address
    stet test           # needs Node 22.15 or later, and Chromium for five tests
    stet prove

It's written in Stet, whose pages are experimental. It has been tried only in Chromium.

## What the owner has decided

1. **A split day has lunch** if any lunch at all fits, even at the cost of a wish. Otherwise it ends at the pier, and Celeste says that the hours leave no room for lunch.
2. **Someone who would rather not separate has another adult with them** while the party is apart. Someone who's happy to split off may be a child's only adult.
3. **A new name makes a new person,** even to mend a typo, and so does an age that's changed from under 18 to 18 or over, or back. They have no answers, and no approvals either way. Any other change of age keeps the answers.
4. **A new adult is offered as an escort.** If the party has a child, Celeste next asks who may look after the children, with the standing approvals ticked. She asks until that form is sent, changed or not.
5. **Someone may take the same tour twice** to keep another company.
6. **A leg with no tour needn't name anyone.** It's always the whole party.
7. **No child stays aboard without an approved adult,** even a teenager.
8. **The question about a new adult waits** while every child is aboard.
9. **A day with no lunch has one tour for each group,** even where two in a row would fit.

## Lunch alone, and coming ashore alone

- **The day is lunch alone** only if no day with both lunch and a tour fits the hours and the budget, whatever the size of the party.
- **With no budget, someone who's the only one ashore** gets the tours, the lunch and the times that two such people would, of the same age and with the same answers. They pay for one, and for the van.

## Money

- **A day costs** its tours, its lunch and its vans. Lunch is $12 a head at the Conch Shack, $18 at Mama Lune's and $24 at the Breadfruit Terrace. For tours and lunch, under 3 is free, and 3 to 11 pays half, rounded up to a dollar for each child and item. Each group takes one van, at $1 for each minute of each ride.
- **The budget** is optional, and for the whole party: whole dollars from 0 to 9,999, or blank for no limit. It outlasts reloads and changes to the party, and Start over clears it.
- **With a budget,** each day that's shown costs no more than it, and grants the most wishes that the money allows. A day that's within a lower budget stays as it is. Nobody is asked about a skill, or separating, for a day beyond the budget.
- **Money bends no other rule.** A party that can't afford a split's lunch doesn't split. A day together may drop lunch, and Celeste says so when the budget is why.
- **Spend less.** If the recommended day grants a wish, and as many could be granted for less, she offers the least. That's a promise, so it takes anyone unasked as unable and unwilling.
- **Spend more.** If a larger budget might grant more wishes, she offers the least that might, hoping for the best from unasked questions.
- **If no day fits the budget,** but one fits the hours, she offers the least that any day costs.
- **A double click takes one offer.** A press on an offer is ignored if it's the rest of a double click, or comes within half a second of taking one.

## Why a wish is missed

Celeste gives the first of these that applies, hoping for the best from unasked questions.

1. **The person's own limits, the hours or skips** leave no tour for it.
2. **It's a child's, and no approved adult ashore** could take any of the tours that are left. This holds with or without a budget.
3. **The budget,** just when she's offering to spend more, and more money might buy a day that grants this wish, and more wishes in all than the day that's showing. On "Stay together", only days together count. With that money she may still choose another day that grants as many wishes, or more.
4. **It doesn't fit** in this day together, or with everyone else's day.

## Staying aboard

- **The ticks.** Once the hours are known, the notes of a party of two or more have a line, "Staying aboard", whose Change gives a tick box for each person. Celeste never asks about it. Ticking everyone is refused.
- **Those who go ashore** get the questions, the day and the offers that they'd get as the whole party, on the same budget. So wherever this file speaks of the party's day, it means theirs. Staying aboard isn't separating.
- **Someone who's aboard** is on no tour, pays nothing, and isn't asked for a wish, or about swimming, walking or separating. Their wish isn't counted. They keep their answers and approvals, so ticking and unticking them, with nothing changed in between, gives back the same day.
- **The schedule,** the copied message and the printout name them, in one line above the first meeting.
- **The ticks last** through reloads and other answers. A new person starts unticked. Start over clears them all, and so does a change to the party that would leave nobody ashore.
- **A child needs an approved adult in the same place,** aboard or ashore. Ticks that leave a child with no adult at all are refused, and a change to the party that would do so clears them all. If there's an adult but none who's approved, Celeste asks who may look after the children, and shows no day until each has one.
- **Nobody is sent ashore without a word.** When a change to the party clears the tick of someone who's still in it, Celeste names them and says why, at the top of the desk. That stays until the notes next change. It's only in the tab that made the change, is lost in a reload, and isn't printed. A new person, by the owner's decision 3, never had a tick, so isn't named.

## Forms that haven't been sent

- **A half-answered question waits** while the notes are changed, and while Celeste asks about a new adult. It's dropped if the change brings up any other question first, unless that change corrected an age.
- **A half-made change to the notes** is dropped if another is begun, unless that one corrects an age. Then it comes back, as it was left, when the party's form is sent.
- **So correcting an age keeps every pick that's still a choice.** A new person inherits none.
- **After a change in another tab,** someone with the same name, on the same side of 18, is taken for the same person. The limit is that a namesake who replaces them there inherits their unsent picks here. Another tab's save, even of an age, also drops a half-made change to the notes here, and a question that it puts behind another.
- A reload loses them all.

## The rules

The planner only proposes a day. [rules.stet](site/src/model/rules.stet) then **checks it on every call**, and a day that failed the check would be an error, and never be shown. Three more things are checked on every call: that each day together has just one group, that an offer to spend less loses no wish, and that each day behind an offer to spend more, or behind blaming the budget, is dearer and would gain one.

All the proofs below have the same limits:

- They don't rule out such an error.
- They say that a day keeps the rules, and not that it's the best day, or that one is found whenever one fits. That's only tested.
- They begin after a form is sent, and end before anything is drawn. That the forms pass on what was entered, that the notes are saved, and that the page prints the right names, times and prices are only tested.
- They take the tours' departures, lengths, limits and prices, and the travel times, as given.

### Proved of any day that passes the check

These are in [promises.stet](site/src/model/promises.stet), and hold whatever the budget is. "The party" means those who go ashore.

- Everyone is in exactly one group between one meeting and the next, and no tour or ride runs into lunch. A group lists only people of the party, and none twice.
- Every child is in a group with an adult who was approved for that child. A child who stays aboard has such an adult aboard, and nobody is both aboard and ashore.
- Nobody is on a tour whose age, swimming or walking limit they fail. An unanswered question doesn't meet a limit.
- No child is at the rum distillery. Nobody snorkels or goes tubing unless they've said that they swim, and nobody is sent on a walk or a climb unless they've said that they can manage it.
- Every group reaches the pier with the chosen margin, by the ship's clock, and the last meeting there keeps it too. The day doesn't start before the party can go ashore.
- Those who haven't agreed to separate are all in one group. While the party is split, each of them has another adult in that group.
- Every booking is a real departure, of a tour that wasn't skipped.
- There are at most three groups at a time, and when the party is split, each has a tour.
- A party that splits up has lunch together, if any lunch at all fits the ship's hours, with the rides to it and back and the margin.
- Any lunch is at one of the three restaurants, on the hour or half hour from 11:30 to 1:30, island time.
- The bill counts every tour, van and lunch at the prices above, and comes to no more than the budget.

### Proved on the way from the answers to the schedule

**The party** ([guest_list.stet](site/src/model/guest_list.stet))

- A list that's accepted has every name that was typed, once, with the age that was typed beside it. It has an adult, and at most 10 people.
- That a good list is accepted, and that two people with the same name are refused, are only tested.

**The notes** ([notes.stet](site/src/model/notes.stet)). These have the answers that were sent. Nothing is proved about a half-answered form.

- An answer goes to the person and the topic that it was given for, and changes nothing else.
- A new person, by the owner's decision 3, starts with no answers and is approved for no child. That holds even under a name that someone else had.
- When the party changes, everyone else keeps their answers, with two exceptions. An adult who's gone is no longer approved, and a child who's now under 3 has no wish.

**Staying aboard** (notes.stet, and `next_step` in [interview.stet](site/src/model/interview.stet))

- The ticks are accepted just when an adult goes ashore and, if anyone is ticked, an adult stays aboard.
- Whoever is ticked is in no group, and isn't counted for lunch or wishes.
- Ticking changes no other answer. So ticking and unticking, with nothing changed in between, restores the very notes that the day is planned from.
- Of the other answers, only a change to the party affects the ticks. A new person is unticked, and the rest keep their ticks. If those would be refused, all are cleared.
- Recording that change gives the names of just those who are still in the party and have lost a tick. That the page shows them, with the right reason and for as long as it should, is only tested.

**Who may look after the children** (the same two files)

- Celeste asks this in just two cases, and recommends no day and asks nothing else while she does. One is that a child has no approved adult in the same place, aboard or ashore. The other is that a new adult has joined since it was last answered, and a child is going ashore.
- So while every child is aboard, the question about a new adult waits, and a day can be recommended without it. It's dropped if the last child is removed.

**The recommended day** (`next_step`). From here on, "everyone" means everyone who goes ashore.

- It's for exactly those people, and for the hours, skipped tours and budget in the notes.
- A split is recommended only if everyone has answered about separating, and it grants more wishes than the day together that's shown beside it.
- A wish counts as granted just when that person is on a tour of that kind.

**The other questions** (interview.stet). A *hoped-for day* is one that would pass the check if the open questions about swimming, walking and separating were answered well. It overrules no answer that has been given.

- Celeste asks about swimming or walking only for a tour that needs it, in a hoped-for day within the budget. She asks just those who'd be on that tour and haven't answered. If that day is a split, she has already asked everyone about separating.
- She asks who would separate only if someone hasn't answered, she has a checked day together, and a hoped-for day within the budget grants more wishes than that.
- Once the party, the children's adults and the hours are known, she asks for wishes just when someone who could be offered one hasn't answered.
- A wish is on offer to someone of 3 or over just when a tour of that kind takes their age, fits the hours and isn't skipped. That the form lists these, and any wish already made, is only tested.

**The offers** (interview.stet). Behind each is a day that costs just the amount that she names.

- To spend less, that day passes the check on the answers already given. It costs less than the recommended day, and grants at least as many wishes, and at least one.
- To spend more, it's a hoped-for day that's over the budget, and grants more wishes than the recommended day.
- When no day fits the budget, it's one that passes the check on the answers already given.
- That each amount is the least, that an offer is made whenever it should be, and that taking the offer to spend less keeps her promise, are only tested.

**The reasons for missed wishes** ([reasons.stet](site/src/model/reasons.stet), and `next_step`)

- She blames the budget only while she offers to spend more, and has a hoped-for day over the budget that grants this wish, and more wishes than the day that's showing. On "Stay together", that's a day together. That she finds such a day whenever there is one is only tested.
- She gives limits, hours or skips as the reason just when they leave no tour for the wish. Which of the three she names is only tested.
- She says that no adult can go just when some tour is left for a child's wish, and each of their approved adults ashore is known to fail a limit of every such tour.

**The itinerary** ([itinerary.stet](site/src/model/itinerary.stet)), from which the schedule and the copied message are written

- It has the day's groups and tours, with each meeting and each step of a tour at its right time on both clocks.
- The adults who are named for a child are just the approved adults in that child's group.
- The groups' tours and vans, with lunch, add up to the bill.

### Only tested

- That the planner's days pass the check, and that the interview ends, on generated parties.
- That no day grants more wishes, or as many with fewer groups, with lunch or with a tour, and that "nothing fits" is true. The planner is compared with [an exhaustive search](site/src/model/exhaustive.tests) on generated parties of one to ten. The two share only the tables of tours and places.
- That a budget buys the best day that it can, and that no number of wishes could be had for less than is offered. The same search prices every day, for parties of one to ten, and is tried at each price where another kind of day comes within reach. The offers themselves are compared with it on parties of up to six.
- That the day is lunch alone only when it has to be. The comparisons above cover it, and generated parties of up to five are interviewed, on the least budget that pays for lunch and a tour, on a larger one and on none.
- That someone alone, with no budget, gets the day of two such people and pays for one, on generated answers, hours and skips.
- That each missed wish gets the reason that the same search bears out, on both days, for generated parties of up to seven. Whose wishes more money could grant is compared with it for parties of up to ten.
- That taking the offer to spend less ends in as many wishes for no more, whether the questions that follow are answered at best, at worst or at random. That a day stays as it is on a lower budget that pays for it. Both are tried on generated parties.
- That those ashore get the same questions, days and offers as if the others had been removed, on generated parties of up to eight. That the schedule and the message name those aboard, on generated parties, and that the printout does, by an example.
- That asking so little loses no wishes, on generated parties of up to six.
- That the forms pass on what was typed and clicked. Generated parties of up to six answer through the page, and the saved notes are read back after each form. Generated edits of the party's names and ages are read back too. Each kind of question keeps what was entered through a visit to the notes that changes nothing, a skip, or a save in another tab that's then undone. Each topic of generated notes can be reopened and sent unchanged. Other changes are tested by examples.
- That correcting an age keeps the unsent picks, for generated parties of two to four at each form that has picks. That a new person inherits none, by examples.
- That the schedule, the copied message and the figures above them give the checked day. They're read back from the page for generated parties of up to ten. After each event in a page test, the day that's shown has to be for the current notes, and an empty desk may keep nothing that the last party chose.
- That the page opens again on the day that was chosen, from either choice, after an offer, Start over and other changes.
- That a double click takes one offer, for each of the sample family's offers from $0 up.
- That Celeste says when the hours or the budget leave no room for lunch. Whether a lunch fits is proved, in [timetable.stet](site/src/model/timetable.stet).
- Travel times, for every pair of places.
- Reading the budget's field, saving, the choice among equally good days, the wording of the reasons, the map, the timeline and all else that the page draws.

## What the brief left open

- A child is under 18. A party has up to 10 people, whose names differ by more than case, extra spaces or invisible characters.
- Someone who is removed and added again is a new person too.
- The question about a new adult is still asked if that adult is removed before it's sent, but not if the last child is.
- The question about escorts lists every child and adult, and marks the adults who are aboard, so that their approvals can be seen and kept. The forms for wishes, swimming, walking and separating leave out those aboard, whose answers stay in the notes.
- A day has up to one tour before lunch and one after, and up to three groups at a time. Groups can change at lunch, which everyone has together for an hour. A day together drops lunch if it doesn't fit, or would cost a wish.
- Each person of 3 or over has one wish, and all wishes count the same. Among days that grant as many, the planner leans to fewer groups, nobody sent off alone in a split, gentler tours for those who didn't ask for them, and less waiting. It doesn't weigh the price, so it uses as much of a budget as comfort calls for, and a larger budget can change the day.
- A budget may be typed with a dollar sign or a thousands comma, as in "$1,200". A refused one holds back the wishes that were sent with it. Change, beside its line in the notes, opens its field alone, since there may be no wishes to offer.
- The choice between "Split up" and "Stay together" outlasts a reload and closing the page, and is the same in every tab. Taking an offer and Start over go back to "Split up", and older notes open on it.
- The offers are about the recommended day, even while the other one is showing, and taking one goes back to it. They aren't printed or copied.
- The budget is why there's no lunch when, with more money, a day together could have lunch and as many wishes, hoping for the best from unasked questions.
- Old Town can't be skipped, so there's somewhere to go for those who can't join a tour.
- The margin is from 15 minutes to 2 hours. Island time is up to 3 whole hours from the ship's. Neither it nor the ship's times have a default. The ship leaves on the day that it arrives.
- Travel times come from distances on the map, and each tour has 10 minutes to check in.

## The code

site/src/model has the rules, the planner and the interview, with no vars or views. planner.stet finds the best day at any price, and catalog.stet prices them all, for a budget and the offers. For ten people, an answer took under a second in Chromium, and up to about a second and a half when it needed the days priced twice. site/src/desk.stet has the state, and site/src/views draws it.

It uses Stet's look, icons, avatar, data_table, tabs, dialog and toasts. It leaves these parts that might have fitted:

- combobox's MultiSelect, for approved adults and for who's aboard. There are at most ten, and checkboxes show who is *not* chosen too.
- data_table, for the schedule. That's a sequence of cards whose order is its meaning, so it's made of lists.
- zoomable, for the map and the timeline. The map has no finer detail, and on a phone the timeline scrolls sideways at a size that can be read.
