// Reads the rows of a CSV file as records.

import csv

// `numbers` names the columns that hold numbers. The CSV library reads 560.000 as 560.00, but its
// point is more likely to be between the thousands.
pub fn read<T: csv.Csv + Owned>(text: Str, numbers: [Str]) -> List<T> {
  records = csv.decode<T>(text, ',')
  var reader = csv.named_reader(text, ',')
  while reader.next() {
    for column in numbers {
      cell = reader.get(column) else panic("each of a record's fields has a column")
      if decimal_places(cell) > 2 {
        fail csv.RecordError {
          column,
          line: reader.line,
          message: "must be a number with at most 2 decimal places",
        }
      }
    }
  }

  records
}

const digits = ascii_set("0123456789")

fn decimal_places(number: Str) -> Int {
  fraction = number.cut('.').1 else return 0
  fraction.bytes.skip(0, digits)
}
