// The whole roster, as a table to search and sort.
import avatar { Avatar }
import fields
import extra/data_table { DataTable, column }
import ../rules/league { Person }
import ../rules/plan { Plan }
import ../sample/fixtures { teams }
import ../state/store
import ../wording

pub data Entry {
  name: Text,
  team: Text,
  building: Text,
  positions: Text,
  rating: Int,
  appearances: Int,
  last_asked: Text,
  // Their place in line by who was asked longest ago, which is what "Last asked" sorts by.
  turn: Int,
}

pub Entry is fields.Fields

fn entry(plan: Plan, person: Person, turn: Int) -> Entry {
  Entry {
    name: person.name,
    team: teams.first_where(team => team.has(person))?.name else "Reserves",
    building: person.building.label,
    positions: person.positions.map(it => it.label).join(", "),
    rating: person.rating,
    appearances: plan.appearances(person),
    last_asked: wording.last_asked(plan, person),
    turn,
  }
}

fn entries(plan: Plan) -> List<Entry> {
  in_turn = plan.league.people.sorted_by(person => plan.turn(person))
  List.filled_by(in_turn.size, turn => entry(plan, in_turn[turn], turn))
}

pub view People() {
  live columns = [
    column("name", "Name"),
    column("team", "Team", filter: true),
    column("building", "Building", filter: true),
    column("positions", "Plays"),
    column("rating", "Rating"),
    column("appearances", "Appearances"),
    column("turn", "Last asked", searchable: false),
  ]
  live table = data_table.table(entries(store.plan), it => it.name, @columns, default_sort: "name")
  live cap = store.plan.limits.appearances

  <hgroup class="page-title">
    <h1>"The roster"</h1>
    <p>"Appearances are as a substitute this season, and include the picks that are held."</p>
  </hgroup>
  <div class="panel">
    <DataTable table={@table} label="People">
      view cell(row, field) {
        match field {
          "name" => <span class="who"><Avatar name={row.name}/><b>{row.name}</b></span>
          "appearances" => <span class="used" class.danger={row.appearances >= @cap}>
            "{row.appearances} of {@cap}"
          </span>
          "turn" => "{row.last_asked}"
          else => "{@table.cell_text(row, field)}"
        }
      }
    </DataTable>
  </div>
}
