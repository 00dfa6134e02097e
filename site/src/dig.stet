// The excavation that's open.
import ./chronology { Spans }
import ./sample

pub var phasing = sample.excavation()

pub live record = @phasing.record
pub live grouping = @phasing.grouping
pub live spans = Spans(@phasing)
pub live loose = @record.deposits.keys().filter(number => not @grouping.homes.has(number)).sorted()
