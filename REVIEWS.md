# Reviews

## 2027-01-08, at 0a542f2, after referees could be changed

**No bug found.**

### What I tried

All of it was on the built page, in Chromium.

- **6,255 random steps against a separate model** that tries every possible team. They covered ticks, picks, answers, "Pick for me", referees, both caps, finishing days, new seasons, starting over, Undo and reloads. The lists and their order, the choice of referees, the "dropped out" mark, Matches, the roster and History always agreed with it.
- **Doing things twice:** double clicks at a desktop's width and a phone's, and a held Enter on "Change".
- **Two tabs:** a pick, a release, a finished day and its Undo while the other tab was choosing a referee, a cap saved while the other was editing, and going Back to a page that was out of date.
- **Saved work:** a killed browser, full storage, a save that was cut short or came from a later version, and referees edited by hand to be repeated, playing or unknown. Each loss had a warning. The previous release's save opened whole, and a tab still running that release couldn't save over a new referee.
- **Edges:** odd text as a cap, and Matches from 320 to 1280 px. "Pick for me" with six vacancies took at most 110 ms, as the strongest candidates refused one by one.

### For the owner to decide

I saw each of these. None breaks SPEC.md, but each could hurt or mislead a captain.

1. **A team is "Ready to play" though its referee has dropped out.** Tick Hugo Lambert for Spike Tickets on Tuesday. Then tick Noor Aziz for Block Chain, press "Pick for me" and record the yes. The mark is in the heading, as the ticket asks, but the banner says "Ready to play". Whoever ticks a referee gets no notice, as they do on ticking a substitute.
2. **A new referee can leave another team stuck, and whoever chose them isn't told.** Tick Omar Haddad for Net Profit, and record a no from everyone on his list but Theo Marsh. As Spike Tickets, make Theo the referee. Net Profit now has "No full team is possible". README.md allows this.
3. **The cap is blamed when it isn't the cause.** After 2, Net Profit's banner rightly says that nobody available plays libero, but 11 people are filed under "No full team within the cap". No cap would help.
4. **Two tabs that save at the same instant lose a change, with no warning.** README.md names this gap. With two different picks timed to the same millisecond, one was lost in all ten tries. One person is unlikely to manage that by hand.
5. **A reload ends Undo.** So after "Start over…" and a reload, the season can't be brought back.
6. **Going back to the previous release drops changed referees.** With Theo as the referee, it shows Greta and no warning, and its next save leaves him out.
7. **On a phone held sideways, an objection squeezes out the list of referees.** Choose someone who is picked as a substitute. At 640 × 300, no whole name is left in view. Cancel still works.
