// The cluster's machines are all alike. They're numbered from 0, and named by their rack.

pub const machine_count = 16
pub const rack_size = 8

const racks = ["A", "B"]

pub type Machine = Int where 0 <= it < machine_count

pub fn all_machines() -> List<Machine> {
  List<Machine>.filled_by(machine_count, machine => machine)
}

// Machines that are next to each other, including both ends.
pub data Stretch { first: Machine, last: Machine } where first <= last

pub fn Stretch.has(self, machine: Int) -> Bool { @first <= machine <= @last }

pub fn Stretch.count(self) -> Int { @last - @first + 1 }

pub fn Stretch.name(self) -> Text {
  if @first == @last { name(@first) } else { "{name(@first)}–{name(@last)}" }
}

pub fn name(machine: Machine) -> Text { "{racks[machine / rack_size]}{machine % rack_size + 1}" }

pub fn stretches(machines: [Machine]) -> List<Stretch> {
  var found = List<Stretch>()
  for machine in machines.sorted() {
    if found.last() is some(previous) and previous.last + 1 == machine {
      found[found.size - 1] = Stretch { first: previous.first, last: machine }
    } else {
      found.push(Stretch { first: machine, last: machine })
    }
  }

  found
}

pub fn names(machines: [Machine]) -> Text {
  stretches(machines).map(stretch => stretch.name()).join(", ")
}

pub spec fn are_distinct(machines: [Machine]) -> Bool {
  every later in 0..machines.size {
    every earlier in 0..later { machines[earlier] != machines[later] }
  }
}

pub proof fn no_fewer_machines(narrow: fn(Machine) -> Bool, wide: fn(Machine) -> Bool) {
  require every machine: Machine {
    if narrow(machine) { wide(machine) }
  }

  claim all_machines().count(narrow) <= all_machines().count(wide)
}

expect names([15, 0, 2, 1, 7, 8]) == "A1–A3, A8–B1, B8"
expect names([]) == ""
