// Narrows down a problem without asking every question.
//
// State questions and rules in a Rulebook, compile it to a Machine, and start a Consultation for
// each caller. Each reply returns a Report.

pub module

import ./machine/bytecode
import ./machine/consultation
import ./machine/questions
import ./machine/refusal
import ./machine/rulebook

pub type Rulebook = rulebook.Rulebook
pub type Condition = rulebook.Condition
pub type Rule = rulebook.Rule

pub type Question = questions.Question
pub type Card = questions.Card
pub type Kind = questions.Kind
pub type Range = questions.Range
pub type Answer = questions.Answer

pub type Machine = consultation.Machine
pub type Consultation = consultation.Consultation
pub type Report = consultation.Report
pub type Truth = bytecode.Truth

pub type FollowUp = consultation.FollowUp
pub type OpenRule = consultation.OpenRule
pub type Reach = consultation.Reach
pub type Check = consultation.Check

pub type TakenUp = consultation.TakenUp
pub type Dropped = consultation.Dropped
pub type DropReason = consultation.DropReason

pub type Refusal = refusal.Refusal
