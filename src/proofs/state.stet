// Lemmas that show that a walk over an experiment's shoppers gives each of them once, and no
// others.
part of state

type Entry = (ShopperKey, Shopper)

// Whether `seen` is the experiment's rows in order, apart from those that are still `left`.
spec fn State.has_walked(
  self,
  name: Name,
  seen: [Entry],
  left: SpecMap<ShopperKey, Shopper>,
) -> Bool {
  @are_rows_in_order(name, seen)
    and every key: ShopperKey {
      if key.0 == name and @shoppers.row(key) is not none {
        left.has(key) or seen.any(entry => entry.0 == key)
      }
    }
    and every key: ShopperKey {
      if left.has(key) {
        every entry in seen { entry.0 < key }
      }
    }
}

spec fn State.are_rows_in_order(self, name: Name, entries: [Entry]) -> Bool {
  entries.strictly_sorted((a, b) => a.0 < b.0) and every entry in entries {
    entry.0.0 == name and identical(@shoppers.row(entry.0), some(entry.1))
  }
}

spec fn State.has_no_other_rows(self, name: Name, entries: [Entry]) -> Bool {
  every key: ShopperKey {
    if key.0 == name and @shoppers.row(key) is not none { entries.any(entry => entry.0 == key) }
  }
}

proof fn walk_gives_entries(state: State, name: Name, seen: [Entry]) {
  require state.are_rows_in_order(name, seen), state.has_no_other_rows(name, seen)
  claim identical(seen, state.entries_of(name))

  same_members_sorted(seen, state.entries_of(name), (a, b) => a.0 < b.0)
}
