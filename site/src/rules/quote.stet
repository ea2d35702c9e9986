// What the rental firm offers, and what the committee wants of it.
import json { Json }
import ./stock { Lengths, Store }

pub type Hours = Int where 1 <= it <= 24

// With no `lengths`, cable is rented by the metre.
pub data Quote is Json { lengths: Lengths = [], hours: Hours = 8 }

pub fn Quote.store(self) -> Store { Store.of(@lengths) }
