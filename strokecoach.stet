// Compares handwritten characters with a teacher's models, stroke by stroke.

pub module

import ./ink

pub type Point = ink.Point
pub type Stroke = ink.Stroke
