// Turns a cabinet's design into the parts for any ordered size.

pub module

import ./src/geometry

pub type Length = geometry.Length
