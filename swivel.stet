// A driver for a stencil cutter whose blade swivels behind its holder.

pub module

import ./src/machine

pub type Length = machine.Length
pub type Speed = machine.Speed
pub type Acceleration = machine.Acceleration
pub type Profile = machine.Profile
pub type Material = machine.Material
pub type Turn = machine.Turn
pub type Step = machine.Step
pub type Signal = machine.Signal
