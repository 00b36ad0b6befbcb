// The teams and matches of the made-up league. Its clock always stands at 11:30 on a match day.
import ../rules/league { Building, Fixture, League, Person, Position, Regular, Team }
import ../rules/period { Day, Minute, Period }
import ./roster

pub const now: Minute = 11 * 60 + 30

const match_minutes = 40

// Each team is listed in this order: the front row and then the back row, from left to right.
const formation: List<Position> = [:outside, :middle, :opposite, :outside, :libero, :setter]

fn team(name: Str, players: [Person]) -> Team {
  regulars =
    List.filled_by(formation.size, i => Regular { position: formation[i], person: players[i] })
  Team { name, regulars }
}

const net_profit = team("Net Profit", roster.net_profit)
const spike_tickets = team("Spike Tickets", roster.spike_tickets)
const block_chain = team("Block Chain", roster.block_chain)
const set_theory = team("Set Theory", roster.set_theory)
const hard_drives = team("Hard Drives", roster.hard_drives)
const dig_data = team("Dig Data", roster.dig_data)
const service_desk = team("Service Desk", roster.service_desk)
const out_of_office = team("Out of Office", roster.out_of_office)

pub const teams: List<Team> = [
  net_profit,
  spike_tickets,
  block_chain,
  set_theory,
  hard_drives,
  dig_data,
  service_desk,
  out_of_office,
]

const people = teams.flat_map(it => it.regulars.map(regular => regular.person)) + roster.reserves

fn slot(day: Day, hour: Int, minute: Int) -> Period {
  from = hour * 60 + minute
  Period { day, from, to: from + match_minutes }
}

fn fixture(
  id: Int,
  period: Period,
  building: Building,
  home: Team,
  away: Team,
  referee_name: Str,
) -> Fixture {
  referee = people.first_where(it => it.name == referee_name) else panic("no such referee")
  Fixture { id, period, building, home, away, usual_referee: referee }
}

pub const lunch_league = League {
  people,
  fixtures: [
    fixture(1, slot(:tuesday, 11, 45), :foundry, block_chain, set_theory, "Hugo Lambert"),
    fixture(2, slot(:tuesday, 12, 0), :boathouse, hard_drives, dig_data, "Daniel Mensah"),
    fixture(3, slot(:tuesday, 12, 30), :foundry, net_profit, spike_tickets, "Greta Hoffmann"),
    fixture(4, slot(:tuesday, 13, 15), :boathouse, service_desk, out_of_office, "Bea Santos"),
    fixture(5, slot(:thursday, 12, 0), :foundry, net_profit, block_chain, "Jonas Weber"),
    fixture(6, slot(:thursday, 12, 15), :boathouse, service_desk, hard_drives, "Emil Dvorak"),
    fixture(7, slot(:thursday, 12, 45), :foundry, spike_tickets, set_theory, "Lucy Tran"),
    fixture(8, slot(:thursday, 13, 0), :boathouse, dig_data, out_of_office, "Mei Lin"),
  ],
}
