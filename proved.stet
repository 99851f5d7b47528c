// Rules that span several calls. Each function makes the real calls, and is only there to be
// proved. The rules about a single call are claims on that call, in aeration.stet and config.stet.

// This covers the modules that are imported too, so no claim can quietly become a tested one.
must be proved

part proved/readings  // More ammonia gets no less oxygen, and a heavy load gets the ceiling.
part proved/deadband  // Noise is ignored, and the target settles near the line.
part proved/outages   // The hold and the fallback, even across a restart or a change.
part proved/trials    // The climb back to the floor, and the ban.
part proved/changes   // How long a change waits.
part proved/restarts  // A restart loses nothing.
part proved/refusals  // Which changes and restarts are refused, and with which error.

import ./aeration { Basin, Config, ConfigError, Mode, RestoreError, TrialError }
import ./pacing { demand, demand_never_falls }

// Several parts state their rules by these helpers. They repeat some of the package's own code on
// purpose, so that a slip there can't change a rule too.

// The settings that were last asked for, which say where a step aims.
fn wanted_by(basin: Basin) -> Config { basin.waiting else basin.config }

fn wanted_floor(basin: Basin) -> Int {
  if basin.mode is :trial(floor) { floor } else { wanted_by(basin).floor }
}

fn is_unusable(settings: Config, reading: Int?) -> Bool {
  ammonia = reading else return true
  ammonia < settings.min_plausible or ammonia > settings.max_plausible
}
