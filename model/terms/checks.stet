// Says what's true of a map's names and numbers once it has been checked.

part of checks

// Each settlement's name leads to its own position, so no two have the same name.
pub spec fn are_numbers(numbers: Map<Text, Size>, settlements: [Settlement]) -> Bool {
  (every at, settlement in settlements { numbers.get(settlement.name) == some(at) })
    and every name, number in numbers { is_named(settlements, number, name) }
}

spec fn is_named(settlements: [Settlement], number: Size, name: Str) -> Bool {
  number < settlements.size and settlements[number].name == name
}

pub spec fn are_links(links: [Link], roads: [Road], settlements: [Settlement]) -> Bool {
  links.size == roads.size and every at, link in links {
    is_named(settlements, link.from, roads[at].from)
      and is_named(settlements, link.to, roads[at].to)
      and link.cost == roads[at].cost
  }
}

pub spec fn are_distinct(names: [Text]) -> Bool {
  every j in 0..names.size {
    every i in 0..j { names[i] != names[j] }
  }
}
