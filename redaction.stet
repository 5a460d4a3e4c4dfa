// Makes a copy of a document that's safe for a given audience to read.

pub module

import ./src/audience
import ./src/treatment

pub type Audience = audience.Audience
pub type Treatment = treatment.Treatment
