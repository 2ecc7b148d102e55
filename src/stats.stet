// The counting statistics of a player or a team.

pub data Shooting { made: Int = 0, attempts: Int = 0 }

pub fn Shooting.record(edit self, is_made: Bool) {
  @attempts += 1
  if is_made { @made += 1 }
}

pub data Stats {
  field_goals: Shooting = Shooting {},  // These include the threes.
  threes: Shooting = Shooting {},
}
