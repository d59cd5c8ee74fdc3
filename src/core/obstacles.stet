// What can keep an edition from being released.
import json { Json }

pub type Obstacle = missing_module(Inclusion) | include_cycle(Inclusion) | too_large

pub Obstacle is Json { tag = :member("type") }

// `included_by` is none for the module that a manual starts from.
pub data Inclusion { module: Text, included_by: Text? }
