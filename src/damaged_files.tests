// Whatever has happened to a file, reading and printing it doesn't panic or hang.
import tasks
import ./diet_file
import ./model { date_at }
import ./sheet

const every_feature = """
  # A comment
  animal "Zoë, the otter"
    start 2027-01-04
    feed [[herring, "1,5 kg smelt"],  # fish
      clams,]
    on Sat to Sun, Tue feed [ice, egg]
    fast on Mon, 2027-01-06 to 2027-01-07
    from 2027-02-01 feed [eel, crab]
    from 2027-02-01 usual on Sat
    from 2027-03-01 on Mon feed egg
    from 2027-03-01 fast on Tue
    on 2027-12-21, 2027-12-23 to 2027-12-24 feed [mince, cake]
    add zinc
    on Tue, Friday add "vitamins A, D"
    on 2027-12-22 to 2027-12-26 add paste
    end 2027-12-25
  """

fn check_file(bytes: [u8]) {
  diets = diet_file.read_diets(bytes) catch rejected {
    expect not rejected.problems.is_empty()
    expect rejected.problems.all(problem => 1 <= problem.line <= bytes.split('\n').count())
    return
  }

  for offset in 0..7 {
    expect sheet.kitchen_sheet(diets, date_at(offset)).count("\n") == 2 + diets.size
  }
}

test "a damaged file is either printed or rejected with one of its lines" (
  edits: List<(u16, u8?)>,
) {
  var bytes = copy every_feature.bytes
  for (position, new_byte) in edits.first_items(3) {
    index = Int(position) % bytes.size
    if new_byte is some(byte) { bytes[index] = byte } else { _ = bytes.remove(index) }
  }

  tasks.isolated(limits: tasks.Limits { cpu: :total(1s), memory: 1 << 28 }, () => check_file(bytes))
}

test "a file that's cut short is either printed or rejected with one of its lines" {
  for size in 0..=every_feature.size { check_file(every_feature.bytes[..size]) }
  expect diet_file.read_diets(every_feature).size == 1
}
