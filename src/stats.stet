// The counting statistics of a player or a team.

pub data Shooting { made: Int = 0, attempts: Int = 0 }

pub fn Shooting.record(edit self, is_made: Bool) {
  @attempts += 1
  if is_made { @made += 1 }
}

fn Shooting.add(edit self, other: Shooting) {
  @made += other.made
  @attempts += other.attempts
}

pub data Stats {
  field_goals: Shooting = Shooting {},  // These include the threes.
  threes: Shooting = Shooting {},
  free_throws: Shooting = Shooting {},
  offensive_rebounds: Int = 0,
  defensive_rebounds: Int = 0,
  assists: Int = 0,
  steals: Int = 0,
  blocks: Int = 0,
  turnovers: Int = 0,
  personal_fouls: Int = 0,
  technical_fouls: Int = 0,
}

pub fn Stats.add(edit self, other: Stats) {
  @field_goals.add(other.field_goals)
  @threes.add(other.threes)
  @free_throws.add(other.free_throws)
  @offensive_rebounds += other.offensive_rebounds
  @defensive_rebounds += other.defensive_rebounds
  @assists += other.assists
  @steals += other.steals
  @blocks += other.blocks
  @turnovers += other.turnovers
  @personal_fouls += other.personal_fouls
  @technical_fouls += other.technical_fouls
}
