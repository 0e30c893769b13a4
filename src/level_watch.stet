// Watches the river for its greatest rise and its greatest fall. Either may start partway through,
// and may have passed by the end.
import ./units { Level }

pub type LevelWatch {
  pub readonly first: Level,
  pub readonly latest: Level,
  pub readonly rise: Int,
  pub readonly fall: Int,
  lowest: Level,
  highest: Level,
  pub readonly levels: ProofOnly<List<Level>>,  // every level that has been noted, in order
}
  claim @levels.size > 0 and @first == @levels[0] and @latest == @levels[@levels.size - 1]
  claim @levels.has(@lowest) and @levels.all(level => level >= @lowest)
  claim @levels.has(@highest) and @levels.all(level => level <= @highest)

  // The river never rose by more than `rise`, and at some point it did rise by that much.
  claim every to in 0..@levels.size {
    every from in 0..=to { @levels[to] - @levels[from] <= @rise }
  }
  claim any to in 0..@levels.size {
    any from in 0..=to { @levels[to] - @levels[from] == @rise }
  }

  // It never fell by more than `fall`, and at some point it did fall by that much.
  claim every to in 0..@levels.size {
    every from in 0..=to { @levels[from] - @levels[to] <= @fall }
  }
  claim any to in 0..@levels.size {
    any from in 0..=to { @levels[from] - @levels[to] == @fall }
  }

pub fn LevelWatch.new(level: Level) -> LevelWatch {
  claim result.levels == [level]

  LevelWatch {
    first: level,
    latest: level,
    rise: 0,
    fall: 0,
    lowest: level,
    highest: level,
    levels: proof_only([level]),
  }
}

pub fn LevelWatch.note(edit self, level: Level) {
  claim @levels == old @levels + [level]

  @latest = level
  @lowest = min(@lowest, level)
  @highest = max(@highest, level)
  @rise = max(@rise, level - @lowest)
  @fall = max(@fall, @highest - level)
  @levels = proof_only(@levels + [level])
}
