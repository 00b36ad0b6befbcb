# Find a Lunchtime Substitute

It's 11:30, the company volleyball match starts in an hour, and three of your players have dropped out. This page searches a made-up league of 64 people for substitutes, and keeps the borrowed team about as strong as the one it replaces.

1. **Tick who's missing** on the court. Each vacancy gets a list.
2. **Pick someone,** and the other lists narrow. Point at a Pick button first to see who it would rule out, or press "Pick for me".
3. **Copy the message** to send them, and record whether they said yes or no.
4. **Finish today,** and say who played. The day goes into History, and the clock moves on to the next match day.

Under the lists, everyone else is accounted for, with the reason that they aren't offered. You can captain any team in any of the next eight matches, change a match's referee, change both caps or start a new season in League settings, and undo. There's no server, and your work is kept in the browser.

It's written in Stet, whose pages are experimental. It has only been tried in Chromium.

    stet run --watch    # serves the page, and needs Node 22.15 or later
    stet prove          # proves the claims
    stet test           # runs the tests, and with --scripts those that drive a real browser
    stet release        # writes the site to site/dist

## Decisions and limits

The owner has settled these.

- **Someone who drops out is released from every substitute's place that they hold that day,** even after a yes. They get those appearances back, and a notice names each team that has lost them. Unticking doesn't pick them again, but Undo does. An older saved week that has such a pick opens with the place vacant, and a warning.
- **"Pick for me" keeps the team as level as it can be,** even if that passes over the top of a list. It fills the shortest list first, or the earlier card if they're equally long, with the highest name that still allows such a team.
- **Pressing "Copy message" counts as asking,** even if the browser won't copy, and releasing that person doesn't take it back. "Copy lineup" doesn't count.
- **"Copy message" copies nothing if another tab has only just changed the week,** since the ask can't be recorded. The captain is told to try again.
- **Copying the message of whoever is already last in turn adds no step to Undo,** if they were asked today. If that was on an earlier day, they now show as "Asked today".
- **"Finish today" covers all of today's matches, even those with a vacancy.** Whoever played keeps the appearance, and if they had no yes for that place it counts as one, in the dialog's order. Whoever didn't play gets the appearance back, which is no refusal and costs no turn. If another tab changes anything while the dialog is open, nothing is finished.
- **Only pressing "Finish the day" finishes it,** by pointer or keyboard. Enter on a "Played" box does nothing, and Space ticks it.
- **Two match days are always open.** The clock moves to 11:30 on the next one, and the finished matches come round a week later, with nobody missing and no refusals.
- **Appearances are those that someone began the season with, plus their places in History, plus the picks that they hold.** A finished match is never judged again, so after a lower cap someone may show "3 of 2".
- **A new season empties History and clears all past appearances,** the sample's too, and it's Week 1 again. Everything else stays.
- **Neither time passing nor a new season changes the order of turns.**
- **A week that was saved before there were seasons opens as Week 1, Tuesday.**
- **Every match has exactly one referee, and "Change" replaces them for that one match on that one day.** Whoever was replaced is free at that time. Refereeing costs nobody an appearance or a turn.
- **A referee is chosen from those who work in the match's building, haven't dropped out that day, and have no meeting, match of their own team or other refereeing at that time.** The usual referee may work in either building, and comes first. The rest go by name. Position, rating, appearances and refusals don't matter.
- **A referee who is ticked as missing that day stays until they're replaced,** marked "dropped out". A notice names each match that they were to referee that day, and both teams' banners say that it needs another referee. A team that would be ready is headed "Needs a referee", on Matches too. It can still copy its lineup, and the day can still be finished.
- **A finished match comes round again with its usual referee,** and History doesn't record referees. A new season keeps every change, and starting over puts back all the usual referees. A week that was saved before referees could be changed opens with the usual ones.
- **"No full team within the cap" is only for those who would be listed under a higher rating cap.** Someone who is available and can cover a vacancy, but with whom the rest can't be filled at any rating, is under "Other places can't be filled".
- **Less than 15 minutes to change buildings is pointed out.** If someone plays or referees in the other building, with less than 15 minutes between the two matches, their entry in a list says so, as in "Plays in the Foundry until 13:10" or "Referees in the Boathouse from 13:15". So does their card once they're picked. They're offered in the same order, and "Pick for me" may still take them.
- **Teams pick first come, first served,** even if that leaves another team stuck.
- **The rating cap only binds a team that has borrowed someone.** So under a cap of 30, Block Chain's own six play at 37.
- **Only the tab that makes a change gets its notice.** Other tabs show the result, with no word of why, even if they have lost a substitute.
- **Captains share one browser.** Each browser has its own week, so two devices could pick the same person.
- **Undo lasts until the page is reloaded or another tab makes a change.** After that, a finished day, a new season or starting over can't be taken back, and each of their dialogs says so.
- **Copies of the page on one host share one saved week,** even in different folders. So "Start over…" in one wipes the others too.
- **Of two saves within a few milliseconds, one can be lost,** since a browser has no lock on its storage.

## What's proved

These rules hold on every day of every week, and for any league, not just the sample. They all have the same limits:

- Undo and "Start over…" replace the whole week, so they don't count as changes below. They're only tested.
- The proofs cover the rules in site/src/rules. They don't cover the screens, the browser's storage or the JavaScript that the compiler writes, and they don't rule out a panic.

**The lists**

- **Nobody who is playing or refereeing at that time is offered as a substitute.** That covers any match that overlaps by a minute, those who are playing as substitutes, and whoever a captain has made a referee. Players and referees are known by their names.
- **A list has exactly the people who qualify, and no name twice.** They work in the match's building, play the position, have no meeting then, have an appearance left, haven't refused this match and haven't dropped out that day. They also pass the rules just above and below this one.
- **A candidate is listed only if the other vacancies can still be filled within the rating cap,** each by a different person. Straight after any pick, the team can still be completed.
- **Whoever leaves the team nearest its usual rating comes first, and equals go by who was asked longest ago.** The other vacancies count at their regulars' ratings.
- **"Pick for me" fills every place whenever that can be done,** and otherwise changes nothing. A team with a vacancy counts as stuck exactly when it can't be done.
- **After "Pick for me", no allowed way of filling those vacancies would have been nearer the team's usual rating.** Above and below count alike, and the picks that were already made stay.
- **The matches that leave someone less than 15 minutes to change buildings are all found, and no others.** That covers their own team's matches and those that they referee. The words of the note, and that it's shown, are only tested.
- **The rating cap is blamed exactly when a higher one would help.** That goes for each person who is left out, and for a team that's stuck. That 60, the highest cap that can be set, is always enough is only tested, for the sample.
- **A team counts as ready exactly when it has substitutes, no vacancy, a yes from each and a referee who hasn't dropped out that day.** It counts as needing a referee exactly when that's all it lacks. It counts as missing nobody exactly when all its regulars are there, whatever has become of the referee.

**The changes**

- **A refusal removes that person from that match alone.** It doesn't make them unavailable for any other match, or make anyone else unavailable.
- **A change does its own work, and leaves every other seat, yes, refusal, referee and cap as it was.** One that's turned down changes nothing.
- **A pick is accepted exactly when that person is on the list.** [effects.stet](site/src/rules/effects.stet) says exactly when every other kind of change is accepted.
- **A copied message, a yes or a no puts that person last in turn, dated today, and keeps everyone else's order and date.** So does playing without a yes. No other change costs a turn, not even a pick.
- **No later change puts a pick over a cap, or makes it clash.** A team with a substitute is never over the rating cap. Someone who holds a pick is never over the appearance cap, in two places at once, or in a match that they've refused. That holds for a week that's loaded from storage too, even if it was edited by hand.
- **Nobody who has dropped out on a day holds a substitute's place that day,** even in a loaded week. Ticking someone as missing vacates their own seat and those places, and no others. It isn't a refusal.
- **A saved week comes back exactly the same,** through its JSON too, with every pick, yes, refusal and referee, both caps, the order and dates of turns, the clock and History. That's for a league that hasn't changed in between.

**Referees**

- **The choice of referees has exactly the people who qualify, once each.** They work in the match's building or are its usual referee, haven't dropped out that day, and have no meeting, match of their own team or other refereeing then. The usual one comes first, and the rest go by name.
- **A choice is accepted exactly when that person is offered, and isn't picked as a substitute at that time.** They're then that match's one referee, and every other match keeps its own.
- **Refereeing costs nobody an appearance or a turn,** and a change of referee moves no seat and leaves History alone.
- **A referee stays until they're replaced or their day is finished,** even if they drop out.
- **No referee is picked as a substitute at the time of their match,** even in a loaded week.
- **Someone who replaces the usual referee has no meeting, match of their own team or other refereeing then.** That the league's timetable leaves the usual referees free is only tested, for the sample.

**Days and seasons**

- **A person's appearances are those that they began the season with, plus the teams that History has them standing in for, plus the picks that they hold.** Finishing a day gives back one for each pick that they didn't play, and no other is lost or counted twice.
- **Today's picks are listed once each, by start time, home team first, and then in card order.** Those who played without a yes take their turns in that order.
- **Neither time passing nor a new season changes the order of turns.** An ask grows older by just the days that pass, and nobody is ahead in turn of someone who was asked longer ago.
- **Finishing a day moves the clock on two days to Thursday, or five to Tuesday and a new week.** Today's matches are left with nobody missing, no refusals and their usual referees, and the other day's seats, refusals and referees stay.
- **History gains each of today's teams as it played,** with who stood in for whom, the empty places, the rating on court and the usual one. Earlier days never change, until a new season empties History.
- **After a new season it's Week 1 on the same day, and only the picks that are held count as appearances.** Every seat, refusal, referee, cap and turn stays.

[brief.stet](site/src/rules/brief.stet), [effects.stet](site/src/rules/effects.stet) and [time_passing.stet](site/src/rules/time_passing.stet) spell these rules out for the prover. They work out ratings, appearances, vacancies and turns in [figures.stet](site/src/rules/figures.stet), and the code's own figures are proved to agree.

## What's checked as it runs

- No two people on a roster or in a match share a name, and no two matches share an id. The proofs rely on that, and the sample league is checked as the page is built.
- A change names a seat or a match that exists, and a no comes from someone on the roster.
- A cap that's typed or loaded is within its range.
- Nothing is saved over a week that the tab hasn't shown yet. The captain is told to check and try again. This check can miss another tab's save from the last few milliseconds, which is then lost with no warning.

## What's only tested

- That each control makes the change that it names, "Copy message" included, that the week reaches the browser's storage, and that it outlasts a browser that's killed.
- That a pick never adds a name to the team's other lists.
- Undo, starting over and a second tab, including that its changes stop "Finish today", and that the three dialogs say how long Undo lasts.
- That the headings and Matches show a match's referee and the "dropped out" mark, that both banners name a referee who has dropped out, that the choice of referees is in the roster table's order, and that a choice for a match that another tab has finished changes nothing.
- Which boxes "Finish today" ticks at first, the teams that it names, that only its own button finishes the day, and which match the page shows on the new day.
- That the History screen has each day once, newest first, with the right opponents.
- That a week from before there were seasons, or before referees could be changed, opens with nothing lost.
- That a click answers within a second after 100 finished days, each with all 48 places borrowed. The slowest took about 150 ms.
- Which of the equally level teams "Pick for me" takes, and that it fills six vacancies in the sample league within a second.
- Which entries survive in a saved week that's damaged or was edited by hand, and that the page warns of any loss until the week is next changed.
- The notices, the preview, and the explanations of who is left out and why a team is stuck, apart from whether the rating cap is to blame.
- All that's drawn. Page tests read back the lists, the figures and what the captain is told about an impossible cap.

## Where the brief was silent

- **Suitable** means leaving the team closest to its usual rating. So after a strong pick, weaker people rise in the other lists. Someone who has never been asked goes before their equals.
- **A pick holds the place and uses an appearance at once,** so that two captains who share a browser can't count on the same person. It doesn't count as asking them, so trying out picks costs nobody their turn.
- **Every tab follows its team to the new day,** whichever tab finished the last one. The tab that did so also goes back to the Substitutes screen.
- **A "Finish today" that another tab has stopped closes,** and its boxes start afresh. That holds even if the other tab has since undone its change.
- **Matches that start together are listed in "Finish today" one after the other,** in the league's order.
- **A refusal covers both teams in the match.** It counts as being asked, so it moves that person behind their equals elsewhere.
- **Someone who drops out isn't offered again that day.**
- **A lower cap, or a returning player, is refused if it would put a pick over a cap.** The captain chooses whom to release first.
- **Someone who is picked as a substitute can't be made a referee at the same time,** even the usual one, since nobody who holds a pick may be in two places at once. They're still offered, and choosing them says which team has to release them first.
- **The note about changing buildings is for substitutes,** so the choice of referees doesn't have it. Someone who is short of time both before and after a match gets a note for each.
- **Choosing the referee that a match already has adds no step to Undo.**
- **The referee dialog follows another tab's changes, but stays with the match that it opened on.** If that match is finished meanwhile, a choice changes nothing, and the captain is told to try again.
- **If another tab changes a cap while League settings is being edited,** Save stops once to show the new value. If both tabs changed the same cap, it stops until "Keep mine" or "Use theirs" is pressed.
- **A refusal, a dropout, a returning player, a lower cap, a new referee or another team's pick can still leave a team stuck.** Its lists are then empty, and the page says why.

## The code

In site/src, rules/ has the rules and their proofs, sample/ has the made-up league, week.stet has the state, and views/ draws it.

The page uses Stet's look, icons, avatars, tabs, dialogs, toasts, data table and undo. It leaves out the combobox, since a plain select suits sixteen team sheets and a phone's keyboard would cover the short list of referees. It leaves out tooltips, since the reasons that they'd hold have to be readable on a phone too. History, the list of who played and the choice of referees don't use the data table, since each has one fixed order and nothing to sort or filter, and a day with nobody missing would have no row.
