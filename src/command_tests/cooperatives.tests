// The cooperatives whose files the command's fixed examples start from.
import ./running { with_files }

// The one in example/, with the files that try each of its two remedies.
const example: [(Str, [u8])] = embed "../../example/"
pub const example_policy: Str = embed "../../example/policy.json"
pub const example_totals: Str = embed "../../example/totals.csv"
pub const retention = "policy.json totals.csv retain-surplus.json"
pub const sale = "policy.json totals.csv sell-equipment.json"

pub fn with_example(scene: fn()) { with_files(example, scene) }

// A second, whose policy marks some of its headings.
pub const marked: [(Str, [u8])] = embed "../../test/marked/"
pub const marked_policy: Str = embed "../../test/marked/policy.json"
pub const marked_totals: Str = embed "../../test/marked/totals.csv"
pub const allocation = "policy.json totals.csv retain.json"

// Two more, each with a remedy that lifts the overall band.
pub const deposits: [(Str, [u8])] = embed "../../test/deposits/"
pub const repayment: [(Str, [u8])] = embed "../../test/repayment/"
