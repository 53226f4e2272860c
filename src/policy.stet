// The company's hedging policy, as its accountants state it.

// Which of a shipment's links gives way first when the shipment shrinks. A link's age is its place
// in the history. Where contracts mature on the same day, the newer link gives way.
pub type ReleaseOrder =
  | newest_first
  | oldest_first
  | latest_maturity_first
  | earliest_maturity_first

pub data Policy { release_order: ReleaseOrder }
