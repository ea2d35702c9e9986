// How quantities are written, so that they read alike everywhere.
import ./load

// Volts are rounded down and loads and losses up, so a figure never looks better than it is.
pub fn volts(millivolts: Int) -> Text { "{tenths(millivolts / 100)} V" }

pub fn volts_lost(millivolts: Int) -> Text { "{tenths(millivolts.ceil_div(100))} V" }

pub fn kva(va: Int) -> Text { "{tenths(va.ceil_div(100))} kVA" }

pub fn amps(va: Int) -> Text { "{tenths((va * 10).ceil_div(load.supply_volts))} A" }

pub fn decibels(level: F64) -> Text { "{level.round_to(1).to_fixed(1)} dB" }

pub fn litres(count: Int) -> Text { count.with_noun("litre", "litres") }

pub fn hours(count: Int) -> Text { count.with_noun("hour", "hours") }

pub fn naira(amount: Int) -> Text { "₦{amount.with_commas()}" }

fn tenths(count: Int) -> Text { "{count / 10}.{count % 10}" }

expect volts(218_499) == "218.4 V" and volts(0) == "0.0 V"
expect kva(15_001) == "15.1 kVA" and kva(3000) == "3.0 kVA"
expect amps(2990) == "13.0 A" and amps(2991) == "13.1 A"
