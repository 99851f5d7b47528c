// Sets a basin's dissolved-oxygen target from its ammonia readings.
//
// Oxygen and ammonia are both in whole micrograms per litre, so 2 mg/L is 2_000.

pub module

must not panic

import ./config

pub type Config = config.Config
pub type ConfigError = config.ConfigError
