// Admits visitors to a shared space that only compatible groups may occupy together.

pub module

import ./plan

pub type Plan<Name: Key + Copy + Owned> = plan.Plan<Name>
pub type Group<Name: Key + Copy + Owned> = plan.Group<Name>
pub type Clearing<Name: Key + Copy + Owned> = plan.Clearing<Name>
pub type BadPlan = plan.BadPlan
pub type PlanPart = plan.PlanPart
pub type PlanProblem = plan.PlanProblem
