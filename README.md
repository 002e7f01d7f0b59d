# Our Day in Port

An excursion desk for a cruise party at St. Odile, an imaginary Caribbean island. Celeste, the agent, interviews you, and decides whether you can all go together or should split up and meet for lunch.

Tell her who's coming (or press "Try a sample family"), who may look after each child, and the ship's hours. She asks for one wish each, and about swimming or walking only when a tour that she wants to book depends on it. She asks who would separate only if that could grant more wishes than the best day together. You get a schedule in both ship and island time, with a timeline and a map, and can copy or print the schedule. Change any answer in her notes, or skip a tour on the board, and she plans again. Your answers stay in the browser.

    stet run --watch    # serves it, and prints its address
    stet test           # needs Node 22.15 or later, and Chromium for two tests
    stet prove

It's written in Stet, whose pages are experimental. It has been tried only in Chromium.

## The rules

The planner only proposes. Its answer is **checked on every call** by [rules.stet](site/src/model/rules.stet), and a plan that failed would be an error, and never be shown. [promises.stet](site/src/model/promises.stet) **proves** that in any day that passes:

- Everyone is in exactly one group between one meeting and the next, and no tour or its travel runs into lunch.
- Every child is in a group with an adult of the party who was approved for that child.
- Nobody is on a tour whose age, swimming or walking limit they fail. An unanswered question doesn't meet a limit.
- Every group reaches the pier with the chosen margin, by the ship's clock, and the day doesn't start before the party can go ashore. This takes the tours' lengths and the travel times as given.
- Those who haven't agreed to separate are all in one group, and none of them is left alone by the others.

These are **proved** of the interview's planning step:

- A question about swimming or walking names a tour that has such a limit, and goes only to people who haven't answered it.
- It asks who would separate only once it has a checked day with everyone together.
- It recommends a split only if that grants more wishes than that day together.

These are **only tested**:

- That the planner's days pass the check, use real departures and leave out skipped tours, on generated parties.
- That no day grants more wishes, together or apart. It's compared with an exhaustive search on generated parties of two to four, which shares the planner's timetable.
- That only those who'd be on a tour are asked about it, that only possible wishes are offered, and that asking so little loses no wishes.
- Counting wishes, travel times, prices, recording and saving answers, and all that the page draws.

## What the brief left open

- A child is under 18. A party has up to 10 people, with different names. Renaming someone makes them a new person, who is asked afresh.
- A day has up to one tour before lunch and one after, and up to three groups at a time. Groups can change at lunch, which everyone has together for an hour. Lunch is dropped if it doesn't fit, or would cost a wish or an extra group.
- Each person of 3 or over has one wish, and all wishes count the same. Among days that grant as many, the planner leans to fewer groups, nobody alone, gentler tours for those who didn't ask for them, and less waiting. It doesn't weigh the price.
- The margin is from 15 minutes to 2 hours. Island time is up to 3 whole hours from the ship's, and has no default. The ship leaves on the day that it arrives.
- Travel times come from distances on the map, and each tour has 10 minutes to check in.

## The code

site/src/model has the rules, the planner and the interview, with no vars or views. site/src/desk.stet has the state, and site/src/views draws it.

It uses Stet's look, icons, avatar, data_table, tabs, dialog and toasts. It leaves these parts that might have fitted:

- combobox's MultiSelect, for approved adults. There are at most nine, and checkboxes show who is *not* approved too.
- data_table, for the schedule. That's a sequence of cards whose order is its meaning, so it's made of lists.
- zoomable, for the map and the timeline. The map has no finer detail, and on a phone the timeline scrolls sideways at a size that can be read.
