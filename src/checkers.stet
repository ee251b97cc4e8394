// The two checkers that a run compares, built from the same limits. The vector scan gives the naive
// lookup's verdicts, and the compiled table gives its own.
import ./compiled { Table }
import ./limits { Batch, Limit, Verdict }
import ./vector_scan { VectorScan }

// This is `Table.check`, except in tests, which pass a faulty one to see that it's caught.
pub type CheckCompiled = fn(Table, Batch) -> List<Verdict>

// The type doesn't claim that the two agree, so that the code which reports their differences is
// proved for checkers that do differ.
pub type Checkers {
  pub readonly scan: VectorScan,
  pub readonly table: Table,
  check_compiled_with: CheckCompiled,
}

pub fn Checkers.new(take listed: List<Limit>, take check_compiled: CheckCompiled) -> Checkers {
  claim identical(result.scan.listed, listed)
  claim every batch: Batch { result.table.check(batch) == result.scan.check(batch) }

  table = compiled.compile(listed)
  Checkers { scan: VectorScan(listed), table, check_compiled_with: check_compiled }
}

pub fn Checkers.check_compiled(self, batch: Batch) -> List<Verdict> {
  @check_compiled_with(@table, batch)
}

// Returns the naive lookup's verdicts and the table's. Every verdict in the report comes from here.
pub fn Checkers.verdicts(self, batch: Batch) -> (List<Verdict>, List<Verdict>) {
  claim result.0 == @scan.check(batch) and result.1 == @check_compiled(batch)

  (@scan.check(batch), @check_compiled(batch))
}
