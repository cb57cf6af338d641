// A made-up family of three generations, for trying the program out.
import ./chores { Chore, Job, Kind }
import ./household { Household }
import ./people { Person }
import ./pins { Pin }
import ./schedule_text
import ./week { Days, HomeHours, Schedule }

// Everyone in the sample has this PIN.
pub const pin = "1234"

// Each person is out from one hour to another on the given days.
table Member | title: Str | out_on: Str | from: Int | until: Int {
  nanamma    | "Nanamma"  | "tue fri"   | 9         | 11
  thatha     | "Thatha"   | "daily"     | 5         | 7
  lakshmi    | "Lakshmi"  | "mon-fri"   | 9         | 17
  ravi       | "Ravi"     | "mon-fri"   | 9         | 19
  padma      | "Padma"    | "mon-sat"   | 13        | 21
  suresh     | "Suresh"   | "mon-sat"   | 10        | 18
  ananya     | "Ananya"   | "mon-sat"   | 8         | 16
  arjun      | "Arjun"    | "mon-fri"   | 8         | 18
}

// Planning and shopping belong to the chore above them. `ratings` has a digit for each member.
table Row | kind: Kind | title: Str | days: Str | start: Str | minutes: Int | ratings: Str
    | owner: Member? {
  muggu       | :doing    | "Draw the muggu" | "daily"       | "6:00"  | 15 | "14342525" | :ananya
  milk        | :doing    | "Milk and chai"  | "daily"       | "6:15"  | 15 | "32232414" | :nanamma
  tiffins     | :doing    | "Pack tiffins"   | "mon-sat"     | "7:00"  | 40 | "35442345" | :lakshmi
  tiffin_menu | :planning | "Tiffins"        | "sun"         | "18:00" | 20 | "24532334" | none
  sweep       | :doing    | "Sweep and mop"  | "daily"       | "7:15"  | 30 | "55234243" | :padma
  laundry     | :doing    | "Laundry"        | "mon wed sat" | "8:00"  | 60 | "44233544" | :suresh
  soap        | :shopping | "Soap"           | "sun"         | "11:00" | 15 | "32223331" | none
  lunch       | :doing    | "Cook lunch"     | "daily"       | "11:30" | 60 | "15332345" | :nanamma
  dinner      | :doing    | "Cook dinner"    | "daily"       | "19:00" | 50 | "35323235" | :lakshmi
  menu        | :planning | "Menu"           | "sat"         | "17:00" | 20 | "13433224" | none
  vegetables  | :shopping | "Veg"            | "sun"         | "8:00"  | 60 | "41423234" | none
  dishes      | :doing    | "Wash dishes"    | "daily"       | "21:00" | 30 | "44353243" | :ravi
  homework    | :doing    | "Homework help"  | "mon-fri"     | "20:00" | 40 | "43314425" | :thatha
  plants      | :doing    | "Water plants"   | "daily"       | "18:00" | 20 | "21333324" | :arjun
  ironing     | :doing    | "Ironing"        | "sun"         | "16:00" | 90 | "43424543" | :suresh
  bills       | :doing    | "Pay the bills"  | "sun"         | "10:00" | 30 | "51343225" | :ravi
  tanker      | :doing    | "Water tanker"   | "tue fri"     | "5:30"  | 30 | "43434355" | none
  booking     | :planning | "Book it"        | "mon thu"     | "19:00" | 10 | "52323212" | none
  bathrooms   | :doing    | "Bathrooms"      | "sun"         | "9:00"  | 45 | "55544455" | none
}

fn days(text: Str) -> Days {
  schedule_text.parse_days(text) else panic("the sample's days are valid")
}

fn Member.person(self) -> Person {
  var home = HomeHours { is_home: [true; week.hours_in_week] }
  for day in days(@out_on) {
    for hour in @from..@until { home.is_home[Int(day) * 24 + hour] = false }
  }

  Person { name: @title, home, pin: Pin(pin, []) }
}

pub fn family() -> Household {
  var house = Household(), planned = List<(Chore, Member?)>()
  members = Member.all.map(member => house.add_person(member.person()))
  for row in Row.all {
    start = schedule_text.parse_clock(row.start) else panic("the sample's times are valid")
    var job =
      Job(row.kind, row.title, Schedule { days: days(row.days), start, minutes: row.minutes })
    for at, member in members { job.rate(member, Int(row.ratings[at] - '0')) }
    if row.kind is :doing {
      planned.push((Chore { jobs: [job] }, row.owner))
    } else {
      planned[planned.size - 1].0.jobs.push(job)
    }
  }

  for (chore, owner) in planned {
    id = house.add_chore(chore)
    member = owner else continue
    house.give(id, members[Int(member)]) catch _ { panic("the sample's owners are home") }
  }

  house
}
