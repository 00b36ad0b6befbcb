# Reviews

## 2027-01-08, at 0a542f2, after referees could be changed

**No bug found.**

### What I tried

All of it was on the built page, in Chromium.

- **6,255 random steps against a separate model** that tries every possible team. They covered ticks, picks, answers, "Pick for me", referees, both caps, finishing days, new seasons, starting over, Undo and reloads. The lists and their order, the choice of referees, the "dropped out" mark, Matches, the roster and History always agreed with it.
- **Doing things twice:** double clicks at a desktop's width and a phone's, and a held Enter on "Change".
- **Two tabs:** a pick, a release, a finished day and its Undo while the other tab was choosing a referee, a cap saved while the other was editing, and going Back to a page that was out of date.
- **Saved work:** a killed browser, full storage, a save that was cut short or came from a later version, and referees edited by hand to be repeated, playing or unknown. Each loss had a warning. The previous release's save opened whole, and a tab still running that release couldn't save over a new referee.
- **Edges:** odd text as a cap, and Matches from 320 to 1280 px. "Pick for me" with six vacancies took at most 110 ms, as the strongest candidates refused one by one.

### For the owner to decide

I saw each of these. None breaks SPEC.md, but each could hurt or mislead a captain.

1. **A team is "Ready to play" though its referee has dropped out.** Tick Hugo Lambert for Spike Tickets on Tuesday. Then tick Noor Aziz for Block Chain, press "Pick for me" and record the yes. The mark is in the heading, as the ticket asks, but the banner says "Ready to play". Whoever ticks a referee gets no notice, as they do on ticking a substitute.
2. **A new referee can leave another team stuck, and whoever chose them isn't told.** Tick Omar Haddad for Net Profit, and record a no from everyone on his list but Theo Marsh. As Spike Tickets, make Theo the referee. Net Profit now has "No full team is possible". README.md allows this.
3. **The cap is blamed when it isn't the cause.** After 2, Net Profit's banner rightly says that nobody available plays libero, but 11 people are filed under "No full team within the cap". No cap would help.
4. **Two tabs that save at the same instant lose a change, with no warning.** README.md names this gap. With two different picks timed to the same millisecond, one was lost in all ten tries. One person is unlikely to manage that by hand.
5. **A reload ends Undo.** So after "Start over…" and a reload, the season can't be brought back.
6. **Going back to the previous release drops changed referees.** With Theo as the referee, it shows Greta and no warning, and its next save leaves him out.
7. **On a phone held sideways, an objection squeezes out the list of referees.** Choose someone who is picked as a substitute. At 640 × 300, no whole name is left in view. Cancel still works.

## 2027-01-08, at 9bbc31f, a second look at the same code

**No bug found.**

### What I tried

I looked where the review above didn't, on the built page in Chromium.

- **What the page says, over 4,000 random steps against a separate model.** Each person's reason for being left out, the banner's figures and reasons, the messages, the copied lineup, the team chooser and the "Finish today" dialog always agreed with it. In 266 previews, the names that weren't struck out were exactly those left after the pick.
- **The roster:** each column sorted both ways across its pages, a team filter, and searches with accents, punctuation and 5,000 characters.
- **League settings:** saving again after a refused cap, Cancel and Escape, and two tabs editing the same cap. There, Save stops until "Keep mine" or "Use theirs" is pressed, and not just once as README.md has it.
- **Keys and touch:** two quick Enters on eight buttons, a scroll that starts on Pick, and double taps with the processor 20 times slower.
- **Other set-ups:** blocked storage, copying over plain HTTP, four other locales, dark mode and high contrast.
- **Getting work back:** finishing 104 days and undoing each, a frozen tab that wakes, and a browser killed after Undo, after "Start over…" and after the device's clock went back.
- **The largest search:** "Pick for me" with six vacancies on all 16 team sheets, under rating caps of 38 and 60. The slowest took 124 ms.

### For the owner to decide

I saw each of these. None breaks SPEC.md, but each could hurt or mislead a captain.

1. **Enter on a "Played" box finishes the day without ticking it.** Press "Pick for me", and then Enter on "Finish today". The keyboard is now on Nadia Karim's box, and a second Enter finishes the day, however soon it comes. History says that all three places stayed empty. Undo brings the day back.
2. **Any change in another tab ends Undo.** Finish a day, and tick Omar Haddad in a second tab. Undo is now disabled in the first, and History can't be edited, so a wrong "Played" counts for the rest of the season. The same tick makes "Start over…" final. README.md doesn't say so.
3. **No time is allowed for changing buildings.** For Service Desk on Tuesday, tick Tariq Hussain. Omar Haddad is first on the list, and "Pick for me" takes him for 13:15 in the Boathouse. He plays in the Foundry until 13:10, which his entry doesn't mention.
4. **A captain isn't told when another tab takes their substitute away.** Get Net Profit to "Ready to play" with "Pick for me". In a second tab, tick Aisha Rahman for Block Chain on Tuesday. Only that tab gets the notice. Net Profit's goes back to "1 place to fill", with no word of why.
5. **Two copies of the page on one host share a week.** Serve it at /a/ and at /b/. "Start over…" in one wipes the other, with no notice there. Also, if another app on that host has stored `12` under the key `week`, a first visit warns of lost work.
