// What a record says of a survey, and why that's enough.
part of record

pub spec fn Record.is_of(self, survey: Survey) -> Bool {
  @soil == survey.soil
    and @line == survey.line.value
    and @year == survey.year
    and @entries.size == survey.recorded().size
    and tell_of(@entries, survey.recorded())
}

// Whether these are the changes of rock in the first so many of some years.
pub spec fn tell_of(entries: [Entry], years: [Frozen<River>]) -> Bool {
  entries.size <= years.size
    and every i, entry in entries { entry.tells(years.get(i - 1), years[i]) }
}

pub spec fn Entry.tells(self, last: Frozen<River>?, river: River) -> Bool {
  every site: Site {
    site.is_in_runs(@rock_changes)
      == (river.rock.has(site) != (last is some(before) and before.rock.has(site)))
  }
}

// A record is of just one survey, down to the last point of the last year. This doesn't rely on the
// fingerprints.
pub proof fn comes_back_exactly(map: Record, saved: Survey, opened: Survey) {
  require map.is_of(saved), map.is_of(opened)
  claim opened == saved

  same_until(map, saved, opened, map.entries.size - 1)
  survey.rock_decides(saved, opened)
}

proof fn same_until(map: Record, one: Survey, other: Survey, last: Int) {
  require map.is_of(one), map.is_of(other), 0 <= last < map.entries.size
  claim every i in 0..=last { one.recorded()[i].rock == other.recorded()[i].rock }

  if last > 0 { same_until(map, one, other, last - 1) }

  // Both make the same changes to the same rock.
  prove map.entries[last].tells(one.recorded().get(last - 1), one.recorded()[last])
  prove map.entries[last].tells(other.recorded().get(last - 1), other.recorded()[last])
  rock.sites_decide(one.recorded()[last].rock, other.recorded()[last].rock)
}
