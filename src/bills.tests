import ./examples { bill_for, process, writing }

test "processes of one name add up, and so do the reasons for being unexplained" {
  region = blame.region_of("story", writing(1, 0, 9))
  bill = Bill.from_charges([
    Charge { cause: :holder(process(1), region), delay: 1 },
    Charge { cause: :holder(process(2), region), delay: 2 },
    Charge { cause: :unidentified_holder(region), delay: 10 },
    Charge { cause: :unwatched_holder, delay: 20 },
    Charge { cause: :no_conflict, delay: 40 },
  ])

  expect bill == bill_for([("job", 3)], unexplained: 70)
  expect bill.worst_holder() == ("job", 3)
}

test "the worst holder is judged on the sum of the bills" {
  var bill = bill_for([("backup", 5), ("publish", 3)])
  bill.add(bill_for([("publish", 3), ("preview", 4)], unexplained: 1))
  expect bill.delay == 16 and bill.worst_holder() == ("publish", 6)
}

test "a tie goes to the name that's first in byte order" {
  (low, high) = (system.decode_file_name([0x80]), system.decode_file_name([0xff]))
  names: List<Text> = ["", "Zoo", "ant", "ants", low, "é", "\u{10fffd}", high]
  for at, first in names {
    for later in names[at + 1..] {
      expect bill_for([(first, 5), (later, 5)]).worst_holder() == (first, 5)
      expect bill_for([(later, 5), (first, 5)]).worst_holder() == (first, 5)
    }
  }
}

test "nobody is the worst holder without being charged" {
  expect bill_for([], unexplained: 9).worst_holder() is none
  expect bill_for([("backup", 0)], unexplained: 1).worst_holder() is none
}
