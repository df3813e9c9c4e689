// Sets of fixed-width addresses, built from aligned blocks.

pub module

import ./address
import ./prefix
import ./problem

pub type Address = address.Address
pub type Width = address.Width
pub type Prefix = prefix.Prefix
pub type Problem = problem.Problem
