// The three resources, and amounts of them.

pub table Resource | column: Str  | unit: Str {
  cpu              | "cpu_cores"  | "cores"
  memory           | "memory_gib" | "GiB"
  disk             | "disk_mb_s"  | "MB/s"
}

pub const max_amount = 1_000_000_000

// Thousandths of a resource's unit. Whole numbers make every tally exact in any order, and signed
// ones can be compared in one vector instruction.
pub type Amount = i32 where 0 <= it <= max_amount
