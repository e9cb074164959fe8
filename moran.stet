// Do neighbors look alike? Moran's statistic over any neighbor relation.

pub module

import ./src/neighbors
import ./src/problem

pub type Problem = problem.Problem

pub type Link = neighbors.Link
pub type Weighting = neighbors.Weighting
pub type Neighbors = neighbors.Neighbors
