// What the rental firm offers, and what the committee wants of it.
import json { Json }
import ./stock { Lengths, Store }

// With no `lengths`, cable is rented by the metre.
pub data Quote is Json { lengths: Lengths = [] }

pub fn Quote.store(self) -> Store { Store.of(@lengths) }
