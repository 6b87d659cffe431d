import random { Rng }
import ./file_helpers { disguised, header, no_invoice_refusal, pick, refusal }
import ./invoices { parse }

// No two of these are the same number. The long ones differ by 2^64 and by 1.
const plain_numbers: List<Text> = [
  "0",
  "1",
  "10",
  "11",
  "101",
  "18446744073709551617",
  "9".repeat(60),
  "9".repeat(59) + "8",
]

const other_numbers: List<Text> = [
  "f-1", "f-001", "1.1", "1.10", "01.1", "1.0", "1a", "01a", "+1", "-1", "-01", "0 1", "1e1", "١",
  "0١", "１", "1#1", "#", "0#",
]

fn respelled(edit rng: Rng, number: Text) -> Text {
  zeros = if plain_numbers.has(number) { pick(edit rng, ["", "0", "0".repeat(30)]) } else { "" }
  disguised(edit rng, zeros + number)
}

test "an invoice line that's listed twice is refused, whatever its amounts" {
  again = each("A,1,5,1", " a , 1 ,6,2")
  expect refusal(header + "A,1,5,1\nB,1,5,1\n" + again)
    == "row 4: this invoice line is already in row 2"
}

test "a line that was pasted in again with an unseen character is refused" {
  again = each("\u{200e}F 7,1,5,1", "F\u{a0}7,1,5,1")
  expect refusal(header + "F 7,1,5,1\n" + again) == "row 3: this invoice line is already in row 2"
}

test "numbers that aren't just digits are compared as text" {
  expect parse(header + "A,1,5,1\nA01,1,5,1\nA1,1,5,1\nA,11,5,1").size == 4
}

test "two lines are the same exactly when their numbers read the same" (seed: u32) {
  var rng = random.new(seed)
  numbers = List.filled_by(4, _ => pick(edit rng, ["ñ 7", "ñ7", "n 7"]))
  cells = numbers.map(number => disguised(edit rng, number))
  expect refusal(header + "{cells[0]},{cells[1]},5,1\n{cells[2]},{cells[3]},5,1")
    == if numbers[..2] == numbers[2..] {
      "row 3: this invoice line is already in row 2"
    } else {
      "accepted"
    }
}

test "two rows are one line exactly when both numbers agree, apart from leading zeros" (seed: u32) {
  var rng = random.new(seed)
  all = plain_numbers + other_numbers
  one = pick(edit rng, all)
  for other in all {
    numbers = List.filled_by(4, _ => pick(edit rng, [one, other]))
    cells = numbers.map(number => respelled(edit rng, number))
    expect refusal(header + "{cells[0]},{cells[1]},5,1\n{cells[2]},{cells[3]},6,2")
      == if numbers[0] == "#" {
        no_invoice_refusal(2)
      } else if numbers[2] == "#" {
        no_invoice_refusal(3)
      } else if numbers[..2] == numbers[2..] {
        "row 3: this invoice line is already in row 2"
      } else {
        "accepted"
      }
  }
}

test "no character can blur where the invoice's number ends and the line's begins" {
  between = each("", "{Char(u8(each(0..128)))}").replace(`"`, `""`)
  expect refusal(header + "\"1{between}2\",3,5,1\n1,\"2{between}3\",5,1") == "accepted"
}
