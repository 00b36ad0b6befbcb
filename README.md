# Find a Lunchtime Substitute

It's 11:30, the company volleyball match starts in an hour, and three of your players have dropped out. This page searches a made-up league of 64 people for substitutes, and keeps the borrowed team about as strong as the one it replaces.

1. **Tick who's missing** on the court. Each vacancy gets a list.
2. **Pick someone,** and the other lists narrow. Point at a Pick button first to see who it would rule out, or press "Pick for me".
3. **Copy the message** to send them, and record whether they said yes or no.

Under the lists, everyone else is accounted for, with the reason that they aren't offered. You can captain any team in any of the week's eight matches, change both caps in League settings, and undo. There's no server, and your work is kept in the browser.

It's written in Stet, whose pages are experimental. It has only been tried in Chromium.

    stet run --watch    # serves the page, and needs Node 22.15 or later
    stet prove          # proves the claims
    stet test           # runs the tests
    stet release        # writes the site to site/dist

## What's proved

These hold for any league, and not just the sample. [brief.stet](site/src/rules/brief.stet) spells them out for the prover.

- **Nobody who is playing or refereeing at that time is offered.** That covers any match that overlaps by a minute, and those who are playing as substitutes.
- **A list has exactly the people who qualify.** They work in the match's building, play the position, have no meeting then, have an appearance left, haven't refused this match and haven't dropped out that day. They also pass the next rule.
- **A candidate is listed only if the other vacancies can still be filled within the rating cap,** each by a different person. Straight after any pick, the team can still be completed.
- **The nearest to the ideal rating come first, and equals go by who was asked longest ago.**
- **A refusal removes that person from that match alone.** It doesn't make them unavailable for any other match, or make anyone else unavailable.
- **No later change makes a pick break the rules.** A team with a substitute is never over the rating cap. A substitute is never over the appearance cap, in two places at once, or in a match that they've refused. That holds for a week that's loaded from storage too.

## What's only tested

- The figures that those rules share with the code: a team's rating and its vacant positions, the ideal rating for a place, a person's count of appearances, and when they were last asked.
- That a saved week comes back the same, and that Undo and a second tab work.
- "Pick for me", the preview, and the explanations of who is left out and why a team is stuck.
- All that's drawn. Page tests read back the lists and figures.

## Where the brief was silent

- **Suitable** means leaving the team closest to its usual rating. So after a strong pick, weaker people rise in the other lists. Someone who has never been asked goes before their equals.
- **A pick holds the place and uses an appearance at once,** so that two captains can't count on the same person. It only counts as asking them once a yes or a no is recorded, so trying out picks costs nobody their turn.
- **A refusal covers both teams in the match.** It counts as being asked, so it moves that person behind their equals elsewhere.
- **Someone who drops out isn't offered again that day.** If another team had already picked them, the pick stays and shows a warning.
- **The rating cap only binds a team that has borrowed someone.**
- **A lower cap, or a returning player, is refused if it would put a pick over a cap.** The captain chooses whom to release first.
- **A refusal, a lower cap or another team's pick can still leave a team stuck.** Its lists are then empty, and the page says why.

## The code

In site/src, rules/ has the rules and their proofs, sample/ has the made-up league, week.stet has the state, and views/ draws it.

The page uses Stet's look, icons, avatars, tabs, dialogs, toasts, data table and undo. It leaves out the combobox, since a plain select suits sixteen team sheets, and tooltips, since the reasons that they'd hold have to be readable on a phone too.
