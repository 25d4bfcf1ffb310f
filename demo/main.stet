// Lists the cases that some records mention, in order, however each record spells its number.
import docket { DocketNumber, PivotWindow, SealedCases, Style }

data Record { number: Text, is_sealed: Bool = false }

const records: List<Record> = [
  Record { number: "Case 1:24-cv-00123-ABC" },
  Record { number: "1:2024CV123 (XYZ)" },
  Record { number: "1:98-cr-7" },
  Record { number: "2:23-mj-04567-DEF", is_sealed: true },
  Record { number: "2:MJ-2023-4567" },
  Record { number: "No. 24-1234" },
  Record { number: "1:224-cv-9" },
]

fn case_list(mentions: [Record], window: PivotWindow) -> List<Text> {
  var numbers = List<DocketNumber>(), sealed_cases = SealedCases(), lines = List<Text>()
  for index, record in mentions {
    number = docket.parse(record.number, window) catch problem {
      // Any other record might be of the same case, so none is safe to list.
      if record.is_sealed {
        return ["no list, since sealed record {index + 1} can't be read: {problem}"]
      }

      // Name the record and not its text, which may be the number of a sealed case.
      lines.push("record {index + 1}: {problem}")
      continue
    }

    if record.is_sealed { sealed_cases.add(number) }
    numbers.push(number)
  }

  docket.sort(edit numbers)
  var start = 0
  for index, number in numbers {
    if numbers.get(index + 1) is some(next) and next == number { continue }

    // The list also covers a record that leaves out a sealed case's office or type.
    shown = sealed_cases.mark(number).without_judges()
    text = docket.write(shown, Style { short_years: window })
    count = index + 1 - start
    lines.push("{text.pad_end(15)} {count.with_noun("record", "records")}")
    start = index + 1
  }

  lines
}

expect case_list(records, PivotWindow(1970)) == [
  "record 7: a docket number's year must come before its sequence, and have two digits or be from nineteen hundred to twenty-one ninety-nine",
  "24-01234        1 record",
  "1:98-cr-00007   1 record",
  "1:24-cv-00123   2 records",
  "2:23-mj-*****   2 records",
]

fn main() {
  for line in case_list(records, PivotWindow(1970)) { Console.print(line) }
}
