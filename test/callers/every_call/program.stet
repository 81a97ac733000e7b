// Makes every call of the package, and prints answers.txt. It takes `Value`, `Name` and their
// functions from a file in values/, and makes the calls through a file in calls/.

part of main

import you/series { Audits, MissingValues, Place, Report, Series, Stepping }

fn make_every_call() {
  stepping = steppings().last() else return
  var expected = new_series(stepping, value_at(1), value_at(9))
  excuse(edit expected, value_at(2))
  void(edit expected, value_at(4))

  report = audit(expected, [4, 7, 4, 20].map(value_at))
  Console.print("{report.present().size} present, {report.excused().size} excused")
  Console.print("{report.count(:missing)} missing, in {report.gaps().map(gap => gap.size())}")
  Console.print("explained: {report.explanations.map(explanation => explanation.size())}")
  Console.print("clean: {report.is_clean()}, room for 2: {has_room(report, 2)}")
  Console.print("{missing_values(expected, report).list().map(place_of)}")

  audits = audit_each(Map.of_pairs([(name(), expected)]), [(name(), value_at(1))])
  for _, own in audits.reports {
    Console.print("{own.count(:missing)} missing among mixed items")
  }
}
