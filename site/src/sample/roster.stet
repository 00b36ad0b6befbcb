// The people of the made-up league. Any likeness to your colleagues is a coincidence.
import ../rules/league { Building, Meeting, Person, Position, Rating }
import ../rules/period { Period }

const client_call = Meeting {
  title: "Client call",
  period: Period { day: :tuesday, from: 13 * 60, to: 14 * 60 },
}

const design_review = Meeting {
  title: "Design review",
  period: Period { day: :tuesday, from: 11 * 60 + 30, to: 12 * 60 + 30 },
}

const interviews = Meeting {
  title: "Interviews",
  period: Period { day: :tuesday, from: 12 * 60, to: 15 * 60 },
}

const budget_meeting = Meeting {
  title: "Budget meeting",
  period: Period { day: :thursday, from: 11 * 60, to: 12 * 60 + 30 },
}

const first_aid = Meeting {
  title: "First aid course",
  period: Period { day: :thursday, from: 9 * 60, to: 16 * 60 },
}

// `subbed` counts appearances as a substitute, and `asked` is the days since they were last asked.
fn person(
  name: Str,
  building: Building,
  rating: Rating,
  positions: [Position],
  subbed: Size = 0,
  asked: Size? = none,
  busy: [Meeting] = [],
) -> Person {
  Person {
    name,
    building,
    rating,
    positions,
    meetings: busy,
    past_appearances: subbed,
    days_since_asked: asked,
  }
}

pub const net_profit: List<Person> = [
  person("Tomás Ferreira", :foundry, 6, [:outside, :opposite], subbed: 1, asked: 19),
  person("Ingrid Solberg", :foundry, 5, [:middle], asked: 33),
  person("Kwame Boateng", :foundry, 7, [:opposite, :middle], subbed: 2, asked: 5),
  person("Lucy Tran", :foundry, 7, [:outside, :libero], subbed: 1, asked: 26),
  person("Omar Haddad", :boathouse, 5, [:libero]),
  person("Priya Nair", :foundry, 6, [:setter], asked: 12),
]

pub const spike_tickets: List<Person> = [
  person("Jonas Weber", :foundry, 8, [:outside], subbed: 2, asked: 7),
  person("Adaeze Obi", :foundry, 6, [:middle, :opposite], asked: 40),
  person("Callum Reid", :foundry, 5, [:opposite, :outside]),
  person("Sofia Marino", :boathouse, 6, [:outside, :setter], subbed: 1, asked: 14),
  person("Wen Zhao", :foundry, 5, [:libero, :setter], asked: 21),
  person("Hugo Lambert", :foundry, 7, [:setter], subbed: 1, asked: 28, busy: [budget_meeting]),
]

pub const block_chain: List<Person> = [
  person("Maya Goldberg", :foundry, 6, [:outside, :libero], subbed: 1, asked: 12),
  person("Dmitri Volkov", :foundry, 9, [:middle, :opposite], subbed: 2, asked: 7),
  person("Aisha Rahman", :foundry, 5, [:opposite, :middle], asked: 35),
  person("Felix Brandt", :foundry, 7, [:outside], asked: 19, busy: [client_call]),
  person("Noor Aziz", :foundry, 4, [:libero]),
  person("Ravi Menon", :foundry, 6, [:setter, :outside], subbed: 1, asked: 26),
]

pub const set_theory: List<Person> = [
  person("Elena Petrova", :foundry, 8, [:outside, :opposite], subbed: 1, asked: 21),
  person("Sam Whitlock", :foundry, 5, [:middle], subbed: 2, asked: 5),
  person("Bruno Costa", :boathouse, 6, [:opposite, :middle], asked: 47),
  person("Hana Kobayashi", :foundry, 6, [:outside, :setter], subbed: 3, asked: 7),
  person("Theo Marsh", :foundry, 3, [:libero], asked: 54),
  person("Zainab Musa", :foundry, 8, [:setter], subbed: 1, asked: 14),
]

pub const hard_drives: List<Person> = [
  person("Marek Novak", :boathouse, 7, [:outside, :opposite], subbed: 1, asked: 12),
  person("Grace Oduya", :foundry, 6, [:middle, :outside], asked: 42),
  person("Liam Doyle", :boathouse, 8, [:opposite, :middle], subbed: 3, asked: 5),
  person("Yara Saleh", :boathouse, 5, [:outside, :libero]),
  person("Pablo Ruiz", :boathouse, 4, [:libero, :setter], asked: 28),
  person("Mei Lin", :boathouse, 7, [:setter], subbed: 2, asked: 19),
]

pub const dig_data: List<Person> = [
  person("Anika Bose", :boathouse, 6, [:outside], asked: 35),
  person("Viktor Lund", :boathouse, 7, [:middle], subbed: 1, asked: 21, busy: [client_call]),
  person("Chloe Martin", :boathouse, 4, [:opposite, :middle]),
  person("Idris Kamara", :boathouse, 5, [:outside, :middle], subbed: 1, asked: 7),
  person("Rosa Delgado", :boathouse, 7, [:libero, :outside], subbed: 2, asked: 14),
  person("Ben Okafor", :foundry, 5, [:setter], asked: 49),
]

pub const service_desk: List<Person> = [
  person("Freya Lindqvist", :boathouse, 7, [:outside, :setter], subbed: 1, asked: 26),
  person("Mateo Silva", :boathouse, 6, [:middle, :opposite], asked: 33),
  person("Jun Park", :boathouse, 6, [:opposite], subbed: 2, asked: 12, busy: [design_review]),
  person("Orla Byrne", :boathouse, 5, [:outside, :libero], asked: 40),
  person("Tariq Hussain", :foundry, 5, [:libero], subbed: 1, asked: 19),
  person("Camille Roux", :boathouse, 6, [:setter]),
]

pub const out_of_office: List<Person> = [
  person("Nikos Pappas", :boathouse, 5, [:outside], asked: 54),
  person("Thandi Dlamini", :boathouse, 8, [:middle, :outside], subbed: 2, asked: 7),
  person("Oscar Nyberg", :boathouse, 5, [:opposite, :middle], asked: 21),
  person("Leila Farahani", :boathouse, 6, [:outside, :opposite], subbed: 1, asked: 28),
  person("Gus Pereira", :boathouse, 4, [:libero], asked: 14, busy: [budget_meeting]),
  person("Ines Carvalho", :boathouse, 5, [:setter, :libero], subbed: 1, asked: 35),
]

// These people have no team, and only play as substitutes.
pub const reserves: List<Person> = [
  person("Amara Diallo", :foundry, 6, [:setter, :libero], subbed: 1, asked: 40),
  person("Jack Thornton", :foundry, 10, [:setter, :outside, :opposite], subbed: 2, asked: 14),
  person("Nadia Karim", :foundry, 6, [:outside, :middle]),
  person("Owen Pryce", :foundry, 4, [:setter, :opposite], asked: 28),
  person("Keiko Sato", :foundry, 5, [:outside, :libero], asked: 47, busy: [design_review]),
  person("Luis Ortega", :foundry, 7, [:middle, :setter], subbed: 1, asked: 33, busy: [first_aid]),
  person("Greta Hoffmann", :foundry, 6, [:setter, :middle], asked: 61),
  person("Daniel Mensah", :foundry, 5, [:middle, :outside], subbed: 1, asked: 56),
  person("Isla Munro", :foundry, 5, [:middle, :libero], asked: 42, busy: [interviews]),
  person("Arjun Kapoor", :boathouse, 9, [:outside, :opposite], subbed: 2, asked: 5),
  person("Bea Santos", :boathouse, 6, [:setter, :outside], asked: 49),
  person("Emil Dvorak", :boathouse, 7, [:middle, :opposite], subbed: 1, asked: 26),
  person("Farah Yusuf", :boathouse, 3, [:libero, :outside]),
  person("Henry Ashby", :boathouse, 5, [:middle, :setter], asked: 19, busy: [first_aid]),
  person("Sunita Rao", :boathouse, 8, [:setter, :libero], subbed: 1, asked: 12, busy: [interviews]),
  person("Will Baptiste", :boathouse, 6, [:middle, :libero], asked: 42),
]
