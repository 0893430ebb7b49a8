// An event's competitors, placed by their total points.
import ./meets { Event, RoundNumber }
import ./points { Points }

// A competitor's points in each round, from the first, and their sum.
pub data Tally { competitor: Text, by_round: List<Points?>, total: Points }
pub data Standing { place: Int, tally: Tally }

pub fn of_event(event: Event) -> List<Standing> {
  claim every row in result { is_tally_in(event, row.tally) }

  // Each competitor who has a listed dive has one row, and nobody else has any.
  claim result.all_distinct(row => row.tally.competitor)
  claim every name: Text {
    result.any(row => row.tally.competitor == name) == has_dive_in(event, name)
  }

  // A place is one more than the number of higher totals, so ties share one and skip the next.
  claim every row in result {
    row.place == 1 + result.count(other => other.tally.total > row.tally.total)
  }

  claim every later in 0..result.size {
    every earlier in 0..later { is_listed_before(result[earlier].tally, result[later].tally) }
  }

  // Nobody is ever placed level with or behind someone who has fewer points.
  claim every a in result {
    every b in result {
      if a.tally.total > b.tally.total { a.place < b.place }
    }
  }

  var tallies = competitors(event).map(competitor => tally_of(event, competitor))
  tallies.sort_by(tally => (-tally.total, tally.competitor[..]))
  tallies.map(tally => Standing {
    place: 1 + tallies.partition_point(other => other.total > tally.total),
    tally,
  })
}

fn competitors(event: Event) -> List<Text> {
  claim result.all_distinct(name => name)
  claim every name: Text { result.has(name) == has_dive_in(event, name) }

  var found = Set<Text>()
  for key, _ in event.sheets { found.add(key.competitor) }
  found.keys()
}

fn tally_of(event: Event, competitor: Str) -> Tally {
  claim result.competitor == competitor and is_tally_in(event, result)

  by_round = List.filled_by(event.round_count, at => points_in(event, at + 1, competitor))
  Tally { competitor, by_round, total: by_round.sum(earned => earned else 0) }
}

fn points_in(event: Event, round: RoundNumber, competitor: Str) -> Points? {
  points.of_dive(try event.sheet_at(round, competitor), event.panel)
}

spec fn has_dive_in(event: Event, competitor: Text) -> Bool {
  any round: RoundNumber { event.sheet_at(round, competitor) is not none }
}

spec fn is_tally_in(event: Event, tally: Tally) -> Bool {
  tally.by_round.size == event.round_count
    and tally.total == tally.by_round.sum(earned => earned else 0)
    and every at in 0..event.round_count {
      match event.sheet_at(at + 1, tally.competitor) {
        some(sheet) => points.are_earned(tally.by_round[at], sheet, event.panel)
        none => tally.by_round[at] is none
      }
    }
}

spec fn is_listed_before(a: Tally, b: Tally) -> Bool {
  a.total > b.total or (a.total == b.total and a.competitor < b.competitor)
}
