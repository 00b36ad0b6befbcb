# Find a Lunchtime Substitute

This page helps the captain of a company volleyball team to find substitutes shortly before a match. It searches a made-up league of 64 people, and keeps the borrowed team about as strong as the one that it replaces. There's no server, and your work is kept in the browser.

It's written in Stet, whose pages are experimental, and it has only been tried in Chromium. The first of these commands starts it.

    stet run --watch    # serves the page at http://127.0.0.1:8080, and needs Node 22.15 or later
    stet prove          # proves the claims
    stet test           # runs the tests, and with --scripts those that drive a real browser
    stet release        # writes the site to site/dist

## An example

A first visit opens at 11:30 on Week 1, Tuesday, an hour before Net Profit play Spike Tickets. Everyone is rated from 1 to 10. Net Profit usually add up to 36, and the cap is 38. Three players are already ticked as missing, which leaves 19, and each vacancy has a list.

| Missing | Who is offered |
|-|-|
| Tomás (6), outside | Nadia (6), Ravi (6), Maya (6), Keiko (5), Elena (8), Jack (10) |
| Ingrid (5), middle | Aisha (5), Sam (5), Nadia (6), Luis (7), Dmitri (9) |
| Priya (6), setter | Amara (6), Ravi (6), Luis (7), Owen (4), Zainab (8) |

1. Point at the Pick button beside Dmitri Volkov. The names that he would rule out are struck through.
2. Press it. The list for Tomás becomes Keiko, Nadia, Ravi and Maya, and only Owen is left for Priya.
3. Press "Pick for me". It takes Keiko Sato and Owen Pryce, which brings the team to 37.
4. Press "Copy message" on each card, and then "Said yes". The banner says "Ready to play".
5. Press "Finish today", where all three are ticked as having played, and then "Finish the day". It's now Week 1, Thursday, and History has the three substitutes and "Rating on court 37, usually 36".

## The rules

You can captain any team in any of the next eight matches. Teams pick first come, first served, even if that leaves another team stuck.

### Who is offered

- A list has each person who works in the match's building, plays the position and has an appearance left. They mustn't have refused this match or dropped out that day.
- They must also be free for every minute of the match. A meeting, their own team's match, another pick or refereeing rules them out.
- Someone is listed only if the other vacancies can still be filled within the rating cap, each by a different person. So a pick never leaves its own team stuck, and never adds a name to its other lists.
- Whoever leaves the team nearest its usual rating comes first, with the other vacancies counted at their regulars' ratings. Equals go by turn, so whoever was asked longest ago is first, and someone who has never been asked goes before them.
- Everyone else is shown under the lists, with a reason. "No full team within the cap" is for those whom a higher rating cap would list. Those with whom the rest can't be filled at any rating are under "Other places can't be filled".
- If someone plays or referees in the other building with less than 15 minutes between the matches, their entry and their card say so, as in "Plays in the Foundry until 13:10". There's a note for each such match. It doesn't affect their place on the list or "Pick for me", and the choice of referees doesn't have it.

### Picks and answers

- A pick holds the place and uses an appearance at once, so that two captains can't count on the same person.
- "Pick for me" fills every vacancy if that can be done, and otherwise changes nothing. It keeps the picks already made, and comes as near the usual rating as it can, above or below. It fills the shortest list first, or the earlier card in a tie, with the highest name that still allows such a team.
- A refusal removes that person from that match alone, for both its teams.
- Pressing "Copy message", or recording a yes or a no, puts that person last in turn and shows them as "Asked today". So does playing without a yes. That holds even if the browser won't copy, or they're released afterwards. Nothing else costs a turn, not even a pick or "Copy lineup", and neither time passing nor a new season changes the order.
- Someone who is ticked as missing is released from every substitute's place that they hold that day, even after a yes, and gets those appearances back. That isn't a refusal. A notice names each team that has lost them, and each match that they were to referee. Unticking doesn't pick them again, but Undo does.
- A team is "Ready to play" when it has substitutes, no vacancy, a yes from each and a referee who hasn't dropped out. If it lacks only the referee, its banner and Matches say "Needs a referee". If all its regulars are there, they say "Nobody is missing" whatever has become of the referee.
- A refusal, a dropout, a returning player, a lower cap, a new referee or another team's pick can leave a team stuck. Its lists are then empty, and the banner says why.

### The two caps

- League settings has a rating cap from 6 to 60, and an appearance cap from 0 to 99.
- The rating cap only binds a team that has borrowed someone. So under a cap of 30, Block Chain's own six play at 37.
- A person's appearances are those that they began the season with, plus their places in History, plus the picks that they hold. A finished match is never judged again, so after a lower cap someone may show "3 of 2".
- A lower cap, or a returning player, is refused if it would put a pick over a cap. The captain chooses whom to release first.

### Referees

- Every match has exactly one referee. "Change" replaces them for that match on that day, and frees whoever was replaced. Refereeing costs no appearance and no turn.
- The choice has those who work in the match's building, haven't dropped out that day, and have no meeting, match of their own team or other refereeing then. The usual referee may work in either building and comes first, and the rest go by name. Position, rating, appearances and refusals don't matter.
- Someone who is picked as a substitute at that time is offered, but can't be chosen, even if they're the usual referee. The dialog says which team has to release them first.
- A referee who is ticked as missing that day stays until they're replaced, marked "dropped out", and both teams' banners ask for another. A full team can still copy its lineup, and the day can still be finished.

### Days and seasons

- Two match days are always open, a Tuesday and a Thursday. Finishing one moves the clock to 11:30 on the next, and every ask grows older by the days that pass. Tuesday begins a new week.
- "Finish today" covers all of today's matches, even those with a vacancy. It lists the picks by start time, then in the league's order of matches, home team first, and then in card order. Only pressing "Finish the day" finishes it. Enter on a "Played" box does nothing, and Space ticks it.
- Whoever played keeps the appearance, and those who had no yes for that place take their turns in the dialog's order. Whoever didn't play gets the appearance back, which isn't a refusal.
- History gains each team as it played, with who stood in for whom, the empty places, the rating on court and the usual one. It doesn't record referees, and it can't be edited.
- The finished matches come round a week later, with nobody missing, no refusals and their usual referees. Every tab follows its team to the new day, and the tab that finished the old one goes back to the Substitutes screen.
- "New season…" empties History and clears all past appearances, the sample's too. It's then Week 1 on the same weekday, and everything else stays.
- "Start over…" puts everything back as it was on the first visit, including the referees.

### Undo and other tabs

- Undo lasts until the page is reloaded or another tab makes a change. The dialogs for finishing a day, a new season and starting over each say so.
- A press that changes nothing adds no step to Undo. Choosing the referee that a match already has is one, and so is copying the message of someone who is last in turn and was asked today.
- Only the tab that makes a change gets its notice. Other tabs show the result with no word of why, even if they have lost a substitute.
- If another tab has saved something that this one hasn't shown yet, a change is refused, and the captain is told to try again. "Copy message" then copies nothing.
- If another tab changes anything while "Finish today" is open, even if it undoes that, nothing is finished. The dialog closes, and its boxes start afresh.
- The choice of referees follows another tab's changes, but stays with the match that it opened on. If that match has been finished, a choice changes nothing, and the captain is told to try again.
- If another tab changes a cap while League settings is being edited, Save stops once to show the new value. If both changed the same cap, it stops until "Keep mine" or "Use theirs" is pressed.

### Saving, and its limits

- All that the captains have arranged is saved at each change, and comes back the same.
- Loading leaves out whatever breaks a rule or names a stranger, and the page warns of that until the next change. For example, an older save's pick of someone who has dropped out opens vacant.
- A save from before there were seasons opens on Week 1, Tuesday. One from before referees could be changed opens with the usual ones.
- Captains have to share one browser. Each browser has its own save, so two devices could pick the same person.
- Copies of the page on one host share one save, even in different folders, so "Start over…" in one wipes the others.
- If two tabs save within a few milliseconds, one change can be lost with no warning, since a browser has no lock on its storage.

## What is proved

The proofs hold on every day and for any league, not just the sample. They cover site/src/rules, and know players and referees by their names. They don't cover the screens, the browser's storage or the JavaScript that the compiler writes, and they don't rule out a panic. Undo and "Start over…" replace the whole save, so they don't count as changes here.

- The lists and the choice of referees have exactly the people who qualify, once each, in the order given above. Straight after a pick, the team can still be completed.
- "Pick for me" fills the team whenever that can be done, and no allowed way of filling it is nearer the usual rating.
- A team counts as stuck, ready, needing a referee or missing nobody exactly when it is.
- Everyone on the roster gets one reason, which is "On your lists" exactly when they're on one, and every reason is in the list of rows to draw. The rating cap is blamed exactly when a higher one would help, both for a person and for a stuck team.
- The matches that leave someone less than 15 minutes to change buildings are all found, and no others.
- Each change is accepted exactly when [effects.stet](site/src/rules/spec/effects.stet) allows it. It does what the rules above say to seats, answers, turns, caps and referees, and nothing else, though which of the equally level teams "Pick for me" takes is only tested. One that's turned down changes nothing.
- Appearances, the order of today's picks, the clock, the ages of asks and a new season follow the rules above. Finishing a day loses no appearance and counts none twice. History gains the teams as they played, and its earlier days never change until a new season.
- No later change, and no save that was edited by hand, can spoil a pick. A team with a substitute is never over the rating cap. Someone who holds a pick is never over the appearance cap, in two places at once, refereeing then, out for that day or in a match that they've refused.
- Someone who replaces the usual referee never has a meeting, a match of their own team or other refereeing then.
- A save comes back exactly the same, through its JSON too, if the league hasn't changed in between.

## What is checked as it runs

- No two people on a roster or in a match share a name, and no two matches share an id. The proofs rely on that, and the sample league is checked as the page is built.
- A change names a seat or a match that exists, and a no comes from someone on the roster.
- A cap that's typed or loaded is within its range.
- Nothing is written over a save that the tab hasn't shown yet, apart from the few milliseconds above.

## What is only tested

- Tests read back what the page draws and says. That includes the example above, the notices, the preview, the notes about buildings, the referees' names and marks, and History's days and opponents. They also cover every reason that someone is left out or a team is stuck, other than the rating cap.
- Tests check that each control makes the change that it names. For "Finish today", they cover its keys, the boxes that start ticked, the teams that it names and the match that's shown afterwards.
- The rules under "Undo and other tabs" are only tested, and so is starting over.
- Tests check that a save reaches the browser's storage and outlasts a killed browser, that older saves open, and what survives of a damaged one, with its warning.
- Tests check that a pick never adds a name to the team's other lists.
- For the sample league, tests check that a rating cap of 60 is always enough, that the usual referees are free, and that the roster sorts names as the choice of referees does.
- Scripts check that "Pick for me" fills six vacancies within a second, and that a click answers within a second after 100 finished days with all 48 places borrowed. The slowest took about 150 ms.

## The code

A *sheet* is one team in one match. The *plan* is all that the captains have arranged, the *desk* holds it and makes every change, and the *save* is what the browser keeps of it. A *week* is the number on the calendar, though the save's storage key and one message still use that word.

| In site/src | What's there |
|-|-|
| rules/ | The plain functions and their claims. click.stet takes a save through one change, and is a good place to start. |
| rules/desk/ | The parts of desk.stet, one for each subject: seats, picks, answers, caps, referees, the end of a day, a new season and loading. |
| rules/spec/ | The rules as the prover reads them, and their lemmas. None of it runs. It repeats some of the code's sums on purpose, as the tests' slow models do, so don't merge them. |
| sample/ | The made-up league. |
| state/ | The save in the browser, the chosen sheet, Undo, the guards against other tabs, and changes.stet, which the controls call. |
| wording/ | The parts of wording.stet, with the sentences that are built from the rules' answers. |
| app.stet, views/ | The screens, each view with its styles. |

Tests lie beside what they test. The page's tests share steps.tests and reading.tests, and the rules' share rules/helpers.tests. The scripts in test/, at the top of the project, drive a real browser.

The page uses Stet's look, icons, avatars, tabs, dialogs, toasts, data table and undo. It leaves out the combobox, since a plain select suits sixteen sheets and a phone's keyboard would cover the short list of referees. It leaves out tooltips, since their reasons have to be readable on a phone. History, the list of who played and the choice of referees don't use the data table, since each has one fixed order and nothing to filter, and a day with nobody missing would have no row.
