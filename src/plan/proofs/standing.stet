// Shows that what stands in a trial doesn't depend on its blank rows.
part of standing

proof fn blanks_are_left_out(criteria: Criteria, own: [Plot]) {
  spec kept = own.filter(plot => plot.crop is not :blank)
  claim latest(own) == latest(kept)
  claim every name: Name {
    stands_among(criteria, own, name) == stands_among(criteria, kept, name)
  }

  prove kept.filter(plot => plot.crop is :weighed(_) | :lost)
    == own.filter(plot => plot.crop is :weighed(_) | :lost)
  prove latest(own) == latest(kept)
  prove every name: Name {
    every key: Text {
      died_after(own, latest(own), name, key) == died_after(kept, latest(own), name, key)
    }
  }

  prove every name: Name {
    every key: Text {
      was_weighed(own, plant_cane, name, key) == was_weighed(kept, plant_cane, name, key)
    }
  }

  prove every name: Name {
    every key: Text {
      is_alive(criteria, own, name, key) == is_alive(criteria, kept, name, key)
    }
  }
}
