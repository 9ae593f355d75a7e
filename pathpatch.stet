// Generates, applies and reverses patches to JSON values.

pub module

import ./core/value

pub type Value = value.Value
pub type Members = value.Members
