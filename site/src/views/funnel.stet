// Accounts for everyone on the roster, so that a captain can see why a name isn't offered.
import ../rules/plan { Refusal }
import ../rules/verdict { Finding, Verdict, all_verdicts, findings }
import ../state/changes
import ../state/chosen
import ../state/store
import ../wording
import ./rating { RatingBadge }

pub view Funnel() {
  live found = findings(store.plan, chosen.index)
  live offered = @found.count(it => it.verdict == :offered)

  <section class="panel funnel" tabindex="-1">
    <hgroup>
      <h2>"From {@found.size} people to {@offered}"</h2>
      <p>"Each dot is someone on the roster. Open a row to see who."</p>
    </hgroup>
    for at, verdict in all_verdicts() key at {
      group = @found.filter(it => it.verdict == verdict)
      if not group.is_empty() { <Group verdict={verdict} group={group}/> }
    }
  </section>
}

view Group(verdict: Verdict, group: [Finding]) {
  <details class.offered={verdict == :offered}>
    <summary>
      <span class="title">{wording.reason(verdict)}</span>
      <b>"{group.size}"</b>
      <span class="dots" aria-hidden="true">
        for found in group key found.person.name { <i></i> }
      </span>
    </summary>
    <ul>
      for found in group key found.person.name {
        <li>
          <RatingBadge person={found.person}/>
          <div>
            <span class="person">{found.person.name}</span>
            if verdict == :unavailable(:refused) {
              <Reconsider
                refusal={Refusal { person: found.person, fixture_id: chosen.sheet.fixture.id }}
              />
            } else {
              <small class="muted">
                {wording.reason_details(store.plan, chosen.sheet, found).join(", ")}
              </small>
            }
          </div>
        </li>
      }
    </ul>
  </details>
}

view Reconsider(refusal: Refusal) {
  <button
    class="link"
    aria-label="{refusal.person.name} can play after all"
    on.click={changes.make_and_tell(:withdraw_refusal(refusal))}
  >
    "Can play after all"
  </button>
}
