// The two formats that the command prints in.
import ./accounts { Account }
import ./guarantees { Statement }
import ./json_report
import ./ledger { Batch }
import ./text_report

// How to write each thing that's printed.
pub trait Format {
  statement(self, rider_id: Str, statement: Statement) -> Text
  batch(self, batch: Batch) -> Text
  heading(self, batch: Batch) -> Text
  totals(self, rider_id: Str, account: Account) -> Text
}

pub data PlainText {}

pub PlainText is Format {
  fn statement(self, rider_id: Str, statement: Statement) -> Text {
    text_report.describe(rider_id, statement)
  }

  fn batch(self, batch: Batch) -> Text { text_report.describe_batch(batch) }

  fn heading(self, batch: Batch) -> Text { text_report.describe_heading(batch) }

  fn totals(self, rider_id: Str, account: Account) -> Text {
    text_report.describe_totals(rider_id, account)
  }
}

pub data JsonLines {}

pub JsonLines is Format {
  fn statement(self, rider_id: Str, statement: Statement) -> Text {
    json_report.describe(rider_id, statement)
  }

  fn batch(self, batch: Batch) -> Text { json_report.describe_batch(batch) }

  fn heading(self, batch: Batch) -> Text { json_report.describe_heading(batch) }

  fn totals(self, rider_id: Str, account: Account) -> Text {
    json_report.describe_totals(rider_id, account)
  }
}
