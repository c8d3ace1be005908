// The library's own choices. They're kept in a file beside the measurements, and not given as
// options, so that every command works from the same plan.

pub table Setting  | default: Int | least: Int {
  cart_mm          | 2400         | 1
  margin_mm        | 25           | 0
  checkpoint_every | 10           | 1
  tolerance_mm     | 50           | 0
  enough_years     | 0            | 0  // It has no effect unless it's set.
}

pub type Config { chosen: Map<Setting, Int> }
  claim every setting, value in @chosen { value >= setting.least }

pub fn Config.new() -> Config { Config { chosen: Map() } }

pub fn Config.get(self, setting: Setting) -> Int { @chosen.get(setting) else setting.default }

pub fn Config.is_set(self, setting: Setting) -> Bool { @chosen.has(setting) }

pub data Refusal { message: Text }

pub fn Config.set(edit self, setting: Setting, value: Int) {
  claim if succeeds { @get(setting) == value }
  claim every other: Setting { other == setting or @get(other) == (old self).get(other) }

  if @chosen.has(setting) { fail Refusal { message: "{setting.name} is listed twice" } }
  if value < setting.least {
    fail Refusal { message: "{setting.name} must be at least {setting.least}" }
  }

  @chosen[setting] = value
}
